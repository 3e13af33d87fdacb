// A player calls each of these four a sheet.
//
//     Standard  One of the twelve, as twelve.stet writes it: a plan, a method and their words.
//     Design    The same for a player's own, as it's saved or linked. It may fail its check.
//     Issued    A design that has passed its check, with its start and its moves worked out.
//     Sheet     Anything that can be put on the board: a Standard, an Issued or a trial.
import ./issued { Design, Issued }
import ./method { estimate_for, moves_of }
import ./plan { read_plan }
import ./twelve { the_twelve }
import ./voyage { Move, Voyage }

// `index` is a place in `the_twelve`. A trial's design has no method yet.
pub type Sheet = standard(index: Size) | issued(Issued) | trial(design: Design, start: Voyage)

pub const standard_sheets = List.filled_by(the_twelve.size, index => Sheet.standard(index))

pub fn Sheet.title(self) -> Text {
  match self {
    :standard(index) => the_twelve[index].title
    :issued(sheet) => sheet.design.title
    :trial(design, _) => design.title
  }
}

pub fn Sheet.notes(self) -> List<Text> {
  match self {
    :standard(index) => the_twelve[index].notes
    :issued(sheet) => sheet.design.notes
    :trial(design, _) => design.notes
  }
}

pub fn Sheet.start(self) -> Voyage {
  match self {
    :standard(index) => read_plan(the_twelve[index].plan)
    :issued(sheet) => sheet.start
    :trial(_, start) => start
  }
}

pub fn Sheet.method(self) -> List<Move>? {
  match self {
    :standard(index) => moves_of(the_twelve[index])
    :issued(sheet) => sheet.moves
    :trial(_, _) => none
  }
}

pub fn Sheet.estimate(self) -> Int? {
  match self {
    :standard(index) => estimate_for(the_twelve[index].method)
    :issued(sheet) => estimate_for(sheet.design.method)
    :trial(_, _) => none
  }
}
