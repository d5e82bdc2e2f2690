// One step of the working: a sentence, a sum and its result.
import ./field { Input }

// Everything on the page that can be lit up.
pub type Figure =
  | input(Input)
  | sundays_off
  | tried_hours
  | tried_start
  | tried_sundays
  | capacity
  | stress_line
  | starting_water
  | spare_water
  | hours_of_water
  | runs_short_at
  | arrive_by
  | trip
  | rest
  | leave_by
  | last_day
  | set_water
  | round
  | round_use
  | surplus
  | longest_round
  | longest_use
  | margin
  | cut_at
  | water_off
  | growing_time
  | needed
  | start
  | sets
  | driest
  | driest_irrigation
  | driest_use
  | driest_drainage
  | driest_water
  | unwatered_margin
  | arrival
  | irrigation
  | crop_use
  | drainage
  | remaining

// A figure as it's written.
pub data Term { figure: Figure, text: Text, is_exact: Bool = true }

pub type Piece = words(Text) | term(Term)

pub data Step { sentence: Text, sum: List<Piece>, outcome: Term, problem: Text? = none }

// Puts the terms in place of the underscores in a pattern such as "_ × _".
pub fn fill(pattern: Str, terms: [Term]) -> List<Piece> {
  var pieces = List<Piece>()
  for index, words in pattern.split('_').list() {
    if index > 0 { pieces.push(:term(terms[index - 1])) }
    if not words.is_empty() { pieces.push(:words(words)) }
  }

  pieces
}

pub fn Step.terms(self) -> List<Term> {
  @sum.filter_map(piece => if piece is :term(term) { some(term) } else { none })
}

// A sum only gets an equals sign if none of its figures was rounded to be shown.
pub fn Step.sign(self) -> Text {
  if @outcome.is_exact and @terms().all(term => term.is_exact) { "=" } else { "≈" }
}
