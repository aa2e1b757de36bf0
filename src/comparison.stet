// Runs both writers on a request, and has the old reader apply what each of them wrote.
import tasks
import ./amendment { Decision }
import ./legacy { Legacy }
import ./order { Order, OrderId, loosens_a_bundle, same_goods }
import ./records

pub data Request { id: OrderId, current: Order, requested: Order }

// What a request gets if it can't be met: a refusal, or with --nearest, the nearest order.
pub type Mode = exact | nearest

// One writer's records, and what the old reader made of them.
pub data Trial { records: List<Text>, final: Order, canceled_picks: Size }

pub type Comparison {
  pub readonly request: Request,
  pub readonly decision: Decision,
  pub readonly new_writer: Trial,
  pub readonly old_writer: Trial,
}
  claim if @decision is :accepted(_) {
    same_goods(@new_writer.final.lines, @request.requested.lines)
      and same_goods(@old_writer.final.lines, @request.requested.lines)
  }

  // There's a record for each edit, and the old reader ended with just the lines that were meant.
  claim match @decision {
    :accepted(accepted) => accepted.current == @request.current
      and accepted.requested == @request.requested
      and @new_writer.records.size == accepted.edits.size
      and @new_writer.final == accepted.final
    :partial(partial) => partial.amendment.current == @request.current
      and partial.requested == @request.requested
      and @new_writer.records.size == partial.amendment.edits.size
      and @new_writer.final == partial.amendment.final
    :refused(_) | :no_nearest(_) =>
      @new_writer.records.is_empty() and @new_writer.final == @request.current
  }

  claim @new_writer.canceled_picks == 0

  // The records only put a loose item in place of a bundle if the request does.
  claim if loosens_a_bundle(@request.current.lines, @new_writer.final.lines) {
    loosens_a_bundle(@request.current.lines, @request.requested.lines)
  }

// All of a run's comparisons, with the one mode in which they were made.
pub type Batch { pub readonly mode: Mode, pub readonly comparisons: List<Comparison> }

// The old programs and the new one don't agree, or Python didn't answer. No input should cause it.
pub data ComparisonFailed { id: OrderId, reason: Text }

// True if the old reader was given this order and the trial's records, and answered as it says.
spec fn was_read(request: Request, tried: Trial) -> Bool {
  any Legacy.apply(id, lines, written) returned reading {
    id == request.id
      and lines == request.current.lines
      and written == tried.records
      and reading is :ok(:applied(applied))
      and applied.lines == tried.final.lines
      and applied.canceled_picks == tried.canceled_picks
  }
}

pub fn Batch.of(requests: [Request], mode: Mode) -> Batch {
  Batch { mode, comparisons: requests.map(request => Comparison.of(request, mode)) }
}

fn Comparison.of(request: Request, mode: Mode) -> Comparison {
  claim if succeeds { result.request == request }
  claim if succeeds {
    result.decision == match mode {
      :exact => amendment.decide(request.current, request.requested)
      :nearest => amendment.decide_nearest(request.current, request.requested)
    }
  }

  claim if succeeds and same_goods(request.current.lines, request.requested.lines) {
    result.new_writer.records.is_empty()
  }

  // The old writer was given this request, and the old reader the very records that are kept.
  claim if succeeds {
    any Legacy.write(id, current, requested) returned answer {
      id == request.id
        and current == request.current.lines
        and requested == request.requested.lines
        and answer == :ok(result.old_writer.records)
    }
  }

  claim if succeeds {
    was_read(request, result.new_writer) and was_read(request, result.old_writer)
  }

  (decision, new_records) = write(request, mode)
  expected = if decision.amendment() is some(made) { made.final } else { request.current }
  new_writer = trial(request, new_records)
  if new_writer.final != expected or new_writer.canceled_picks > 0 {
    fail failure(request, "the old reader didn't do what the new writer meant")
  }

  old_writer = trial(request, old_records(request))
  if not old_writer.final.has_same_goods(request.requested) {
    fail failure(request, "the old writer didn't give the requested goods")
  }

  proof order.same_goods_loosen_alike(
    request.current.lines, new_writer.final.lines, request.requested.lines,
  )
  Comparison { request, decision, new_writer, old_writer }
}

// All of the new writer's work. The old programs can't make this claim, since an exception in
// Python is a panic here.
fn write(request: Request, mode: Mode) -> (Decision, List<Text>) {
  claim never panics except ["deep recursion"]

  decision = match mode {
    :exact => amendment.decide(request.current, request.requested)
    :nearest => amendment.decide_nearest(request.current, request.requested)
  }

  written = if decision.amendment() is some(made) {
    records.encode(request.id, made.edits)
  } else {
    List<Text>()
  }

  (decision, written)
}

// An exception in Python, or the end of its process, is a panic. So each call of it is isolated.
fn old_records(request: Request) -> List<Text> {
  answer = tasks.isolated(() => {
    Legacy.write(request.id, request.current.lines, request.requested.lines)
  }) catch tasks.StopReport(_) {
    fail failure(request, "the old writer crashed")
  }

  :ok(written) = take answer else fail failure(request, "the old writer didn't answer")
  written
}

fn trial(request: Request, written: [Text]) -> Trial {
  claim if succeeds { result.records == written }

  answer = tasks.isolated(() => {
    Legacy.apply(request.id, request.current.lines, written)
  }) catch tasks.StopReport(_) {
    fail failure(request, "the old reader crashed")
  }

  :ok(reading) = answer else fail failure(request, "the old reader didn't answer")
  match reading {
    :rejected(reason) => fail failure(request, "the old reader rejected {reason}")
    :applied(applied) => {
      final = Order.of(applied.lines) catch _ {
        fail failure(request, "the old reader left an invalid order")
      }

      Trial { records: copy written, final, canceled_picks: applied.canceled_picks }
    }
  }
}

fn failure(request: Request, reason: Str) -> ComparisonFailed {
  ComparisonFailed { id: request.id, reason }
}
