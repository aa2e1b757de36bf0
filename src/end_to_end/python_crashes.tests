// The old writer or the old reader crashes.
import sim
import server/scenarios { read_file, run_command }
import ../legacy { FinalOrder, Legacy }
import ../main { earlier_records, with_tool }
import ../order { Line }
import ../samples { SampleRequest, file_of }

type OldCall = read_new_records | write_old_records | read_old_records

// Stands in for the old programs on unchanged orders, and crashes in one call. An exception in
// Python, or the end of its process, reaches Stet as a panic.
type Crashing { order_id: Text, call: OldCall }

fn Crashing.reach(self, order_id: Str, call: OldCall) {
  if order_id == @order_id and call == @call { panic("Python crashed") }
}

Crashing is Legacy {
  fn write(self, order_id: Str, _current: [Line], _requested: [Line]) -> Legacy.write {
    @reach(order_id, :write_old_records)
    :ok(["an old record"])
  }

  fn apply(self, order_id: Str, current: [Line], written: [Text]) -> Legacy.apply {
    @reach(order_id, if written.is_empty() { :read_new_records } else { :read_old_records })
    :ok(:applied(FinalOrder { lines: copy current, canceled_picks: 0 }))
  }
}

test "whichever call of Python crashes, its order is named and nothing is saved" with scenarios {
  order_id = each("A0", "A1", "A2")
  call = each(OldCall.all)
  program = if call == :write_old_records { "writer" } else { "reader" }
  requests = file_of(List.filled(3, SampleRequest { current: [], requested: [], has_picks: false }))
  sim.allow_panics(1)
  with Legacy = Crashing { order_id, call } {
    with_tool(() => {
      ran = run_command("- --out records", input: requests)
      expect ran.exit_code == 4 and ran.stdout == ""
      expect ran.stderr.ends_with(
        "amend: order {order_id}: the old {program} crashed, so no records were saved\n"
      )
      expect read_file("records") == earlier_records
    })
  }
}
