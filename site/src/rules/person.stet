// Someone's handed-in result, scored as her reveal scored it.
import unicode
import ./errors
import ./figures { Figures }
import ./game { Game }
import ./rect { Rect }
import ./result_line { Name, Result, Signed }
import ./ride { Ride }
import ./score

pub type Person {
  pub readonly name: Name,
  // The name without its capitals.
  pub readonly name_key: Text,
  pub readonly result: Result,
  pub readonly frames: List<Rect>,
  pub readonly figures: Figures,
}

// This is none if she has a frame that no player could make.
pub fn scored(signed: Signed, ride: Ride) -> Person? {
  require ride.number == signed.result.ride
  claim (result is none) == (errors.answers_with(ride, signed.result.errors) is none)
  claim if result is some(person) {
    person.name == signed.name
      and person.name_key == unicode.name_key(signed.name)
      and person.result == signed.result
  }

  recalls = try errors.answers_with(ride, signed.result.errors)
  Person {
    name: signed.name,
    name_key: unicode.name_key(signed.name),
    result: signed.result,
    frames: recalls.map(recall => recall.answer),
    figures: Figures(recalls),
  }
}

// A real ride is never refused, and gets the frames and figures that its reveal had.
pub proof fn agrees_with_the_reveal(played: Game, signed: Signed) {
  require played.phase == :finished and signed.result.ride == played.ride.number
  require errors.made_in(played) returns _ and signed.result.errors == errors.made_in(played)

  claim if scored(signed, played.ride) returns found {
    found is some(person)
      and person.frames == played.answers
      and figures.are_true_of(person.figures, score.recalls(played))
  }

  errors.errors_give_back_the_answers(played)
}
