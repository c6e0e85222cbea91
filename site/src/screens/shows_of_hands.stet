// The two shows of hands, for a class's people or a logbook's rides.
import ../rules/hands { Hands, Shows }

table Question | title: Str | above: Str | below: Str | tied: Str | above_wins: Str
    | below_wins: Str {
  lean | "Too wide or tight?" | "too wide"         | "too tight"      | "neither"  | "Too wide wins"         | "Too tight wins"
  cut  | "Farther out where?" | "at cutting edges" | "at clear edges" | "the same" | "The cutting edges win" | "The clear edges win"
}

// `counted` is what a hand stands for, such as "people".
pub view ShowsOfHands(shows: Shows, counted: Str) {
  <div class="shows">
    <Show question={:lean} hands={shows.lean} counted={counted}/>
    <Show question={:cut} hands={shows.cut} counted={counted}/>
  </div>
}

view Show(question: Question, hands: Hands, counted: Str) {
  <div class="show">
    <p class="question">
      {question.title} " " <small>"A show of hands, counting {counted}"</small>
    </p>
    <ul class="counts">
      <li><b>"{hands.above}"</b> " {question.above}"</li>
      <li><b>"{hands.below}"</b> " {question.below}"</li>
      <li><b>"{hands.tied}"</b> " {question.tied}"</li>
    </ul>
    <p class="verdict" class.won={hands.verdict() != :could_be_luck}>
      match hands.verdict() {
        :above => "{question.above_wins}, by more than luck would explain."
        :below => "{question.below_wins}, by more than luck would explain."
        :could_be_luck => "That could be luck."
      }
    </p>
  </div>
}
