// The figures of one slot that later deliveries have replaced. Month-to-date files repeat each
// day's figure many times, so those that follow one another are kept as one run.
import ./ledger { Figure }

// The deliveries from `first` to that of `last` each gave this figure, and were posted in turn.
pub data Run { first: Int, last: Figure } where first <= last.delivery

spec fn Run.has(self, figure: Figure) -> Bool {
  @first <= figure.delivery <= @last.delivery
    and figure.posting - figure.delivery == @last.posting - @last.delivery
    and figure.fils == @last.fils
    and figure.is_confirmed == @last.is_confirmed
}

pub spec fn has(runs: [Run], figure: Figure) -> Bool {
  any run in runs { run.has(figure) }
}

fn as_from(figure: Figure, delivery: Int) -> Figure {
  Figure { ..figure, delivery, posting: figure.posting + (delivery - figure.delivery) }
}

pub fn add(edit runs: List<Run>, figure: Figure) {
  claim every other: Figure {
    has(runs, other) == (other == figure or has(old runs, other))
  }

  if runs.last() is some(run) and run.last == as_from(figure, figure.delivery - 1) {
    runs[runs.size - 1] = Run { first: run.first, last: figure }
  } else {
    runs.push(Run { first: figure.delivery, last: figure })
  }
}

pub fn figures(runs: [Run]) -> List<Figure> {
  claim every figure: Figure { result.has(figure) == has(runs, figure) }

  var all = List<Figure>()
  for at, run in runs {
    for delivery in run.first..run.last.delivery + 1 {
      invariant every figure: Figure {
        all.has(figure)
          == (has(runs[..at], figure) or (run.has(figure) and figure.delivery < delivery))
      }

      all.push(as_from(run.last, delivery))
    }
  }

  all
}

test "figures that repeat take one run" {
  sent = List.filled_by(30, at => Figure {
    fils: 7 + at / 20,
    delivery: at,
    posting: at + 5,
    is_confirmed: false,
  })

  var runs = List<Run>()
  for figure in sent { add(edit runs, figure) }
  expect runs.size == 2 and figures(runs) == sent
}
