// Decides where each region's arena is pushed and popped.
//
// An arena goes around the shortest run of steps, in the innermost block, that covers every touch.
// In a loop's body that gives each pass a new arena, which is safe because nothing is assigned, so
// no pass can hand a value to the next.
import ../steps { Block, Function, StepId }
import ./inference { Span }

pub data Placement {
  pushes: SideTable<StepId, List<Size>>,  // the spans to push before a step, outermost first
  pops: SideTable<StepId, Size>,          // how many arenas to pop after it
}

// Positions in one block's list of steps.
data Run { first: Size, last: Size }

pub fn place(function: Function, spans: [Span]) -> Placement {
  var placement = Placement {
    pushes: SideTable.filled(function.steps, List<Size>()),
    pops: SideTable.filled(function.steps, 0),
  }

  placement.place_in(function, function.body, spans, List.filled_by(spans.size, index => index))
  placement
}

// Places the spans that `inside` lists, all of whose touches are in this block.
fn Placement.place_in(edit self, function: Function, block: Block, spans: [Span], inside: [Size]) {
  var here = List<(Run, Size)>(), deeper = Map<(StepId, Size), List<Size>>()
  for index in inside {
    span = spans[index]
    run = Run {
      first: block.steps.partition_point(id => id < span.first),
      last: block.steps.partition_point(id => id < span.last),
    }

    id = block.steps[run.last]
    blocks = function.steps[id].blocks
    started = blocks.partition_point(inner => inner.start <= span.last)
    if span.last < id and blocks[started - 1].start <= span.first {
      deeper.get_or_insert((id, started - 1), []).push(index)
    } else {
      here.push((run, index))
    }
  }

  here.sort_by(((run, _)) => (run.last, -run.first))
  for position, run in reverse nested(here.map(entry => entry.0)) {
    @pushes[block.steps[run.first]].push(here[position].1)
    @pops[block.steps[run.last]] += 1
  }

  for (id, position), indexes in deeper {
    @place_in(function, function.steps[id].blocks[position], spans, indexes)
  }
}

// Widens runs, given in the order that they end, until any two are apart or one holds the other.
// A run is made to start sooner and never to end later, since an arena that's pushed early is empty
// until it's needed, while one that's popped late is full.
fn nested(runs: [Run]) -> List<Run> {
  var widened = List<Run>(), outermost = List<Run>()
  for run in runs {
    var first = run.first
    while outermost.last() is some(earlier) and earlier.last >= first {
      first = min(first, earlier.first)
      _ = outermost.pop()
    }

    outermost.push(Run { first, last: run.last })
    widened.push(Run { first, last: run.last })
  }

  widened
}
