// Runs every stack through the network under each ordering, and keeps its best permitted order.
import ./network { Batch, Score, lanes }
import ./ordering { Ordering }
import ./stack { Container }

pub data Proposal { ordering: Ordering, containers: List<Container> }

// What the search found for one stack.
pub type Finding {
  scores: [Score; Ordering.all.size],
  pub best: Proposal? = none,  // This is none if every ordering overloads a container.
}

pub fn Finding.score(self, ordering: Ordering) -> Score { @scores[Int(ordering)] }

fn Finding.is_beaten_by(self, score: Score) -> Bool {
  if score.overload is not none { return false }
  best = @best else return true
  score.lifts < @score(best.ordering).lifts
}

// Returns a finding for each draft. No draft may weigh more than `stack.max_kilograms`.
pub fn search(drafts: [List<Container>]) -> List<Finding> {
  unscored = Finding { scores: [Score { lifts: 0, overload: none }; Ordering.all.size] }
  var findings = List.filled(drafts.size, unscored)

  var by_height = Map<Size, List<Size>>()
  for index, draft in drafts { by_height.get_or_insert(draft.size, []).push(index) }

  for height, indexes in by_height {
    var batch = Batch.new(height)
    for group in indexes.chunks(lanes) {
      for lane, index in group { batch.load(lane, drafts[index]) }
      for ordering in Ordering.all {
        batch.sort(ordering)
        scores = batch.scores()
        for lane, index in group {
          edit finding = findings[index]
          finding.scores[Int(ordering)] = scores[lane]
          if finding.is_beaten_by(scores[lane]) {
            finding.best = Proposal { ordering, containers: batch.unload(lane, drafts[index]) }
          }
        }
      }
    }
  }

  findings
}
