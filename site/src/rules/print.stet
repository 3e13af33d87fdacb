// Anything that can be put on the board and played.
import ./issued { Design, Issued }
import ./method { estimate_for, moves_of }
import ./plan { read_plan }
import ./sheets { sheets }
import ./voyage { Move, Voyage }

// A standard sheet is one of the twelve. A trial's design has no method yet.
pub type Print = standard(index: Size) | issued(Issued) | trial(design: Design, start: Voyage)

pub fn Print.title(self) -> Text {
  match self {
    :standard(index) => sheets[index].title
    :issued(sheet) => sheet.design.title
    :trial(design, _) => design.title
  }
}

pub fn Print.notes(self) -> List<Text> {
  match self {
    :standard(index) => sheets[index].notes
    :issued(sheet) => sheet.design.notes
    :trial(design, _) => design.notes
  }
}

pub fn Print.start(self) -> Voyage {
  match self {
    :standard(index) => read_plan(sheets[index].plan)
    :issued(sheet) => sheet.start
    :trial(_, start) => start
  }
}

pub fn Print.method(self) -> List<Move>? {
  match self {
    :standard(index) => moves_of(sheets[index])
    :issued(sheet) => sheet.moves
    :trial(_, _) => none
  }
}

pub fn Print.estimate(self) -> Int? {
  match self {
    :standard(index) => estimate_for(sheets[index].method)
    :issued(sheet) => estimate_for(sheet.design.method)
    :trial(_, _) => none
  }
}
