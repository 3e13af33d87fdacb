// The record of wrecks in the margin, latest first.
import ../current
import ../rules/height { drop_in_meters }
import ../rules/logbook { revision_letter }
import ../rules/names { Vessel }

const remarks: List<Text> = [
  "Now supplied in two parts.",
  "Hull shortened to suit.",
  "Ground found to be as drawn.",
  "Cargo delivered early.",
  "Ventilation improved.",
  "Keel made optional.",
  "See previous revisions.",
]

pub view Revisions() {
  revisions = current.session.logbook.revisions

  if revisions.is_empty() { return }
  <section class="revisions">
    <h2>"Revisions"</h2>
    <ul>
      for index in reverse 0..revisions.size {
        revision = revisions.get(index) else continue
        <li>
          <b>"Rev. {revision_letter(index)} "</b>
          "{Vessel.all[revision.ship].title} fell {drop_in_meters(revision.drop())}. "
          <i>{remarks[index % remarks.size]}</i>
        </li>
      }
    </ul>
  </section>
}
