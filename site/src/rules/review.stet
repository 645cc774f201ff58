// All that the page knows about one message.
import ./coverage { DeadBranch }
import ./findings { Finding }
import ./message { Message }
import ./parser
import ./tokens { Mistake }
import ./unfolding { Unfolding }

pub data Review {
  message: Message,
  unfolding: Unfolding,
  dead: List<DeadBranch>,
  findings: List<Finding>,
}

pub type Outcome = blank | unreadable(Mistake) | too_tangled | reviewed(Review)

pub fn review(source: Str) -> Outcome {
  if source.is_blank() { return :blank }
  message = parser.parse(source) catch mistake { return :unreadable(mistake) }
  unfolding = unfolding.unfold(message) catch _ { return :too_tangled }
  dead = coverage.dead_branches(message, unfolding.steps())
  :reviewed(Review {
    message,
    unfolding,
    dead,
    findings: findings.findings_for(message, unfolding, dead),
  })
}
