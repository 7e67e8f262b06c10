// The two questions that she's asked, and how her mark for each is judged.
import ./grid { Square }

pub table Question | text: Str {
  startled         | "where the fox was startled"
  sleeping         | "where it sleeps"
}

// Every square beside the fox's thicket is this close to the fox.
pub const found_within = 2
const close_within = 5

pub type Verdict = found | close | missed

pub fn judge(mark: Square, answer: Square) -> Verdict {
  spec across = (mark.x - answer.x).abs()
  spec down = (mark.y - answer.y).abs()
  claim (result is :found) == (across <= 2 and down <= 2)
  claim (result is :missed) == (across > 5 or down > 5)

  distance = mark.distance(answer)
  if distance <= found_within {
    :found
  } else if distance <= close_within {
    :close
  } else {
    :missed
  }
}
