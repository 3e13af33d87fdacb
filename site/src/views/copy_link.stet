import ../rules/issued { Issued }
import ../sharing { link_to }

// The link is shown too, since a browser may refuse to copy it.
pub view CopyLink(sheet: Issued) {
  var was_copied: Bool? = none

  <button on.click={@was_copied = await Clipboard.write(link_to(sheet))}>"Copy link"</button>
  if @was_copied is some(was_copied) {
    <label class="shared-link">
      <span role="status">
        if was_copied { "Link copied." } else { "Kindly copy it by hand." }
      </span>
      <input aria-label="Link" readonly value={link_to(sheet)}/>
    </label>
  }
}
