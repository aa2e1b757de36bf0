// A bundle must not become a loose item of its SKU.
import server/scenarios { read_file, run_command, write_file }
import ../main { becomes_loose, earlier_records, run_requests, with_tool }
import ../samples { Name, SampleRequest, entry_json, file_of }

// A bundle as the warehouse holds it or a request repeats it, with nothing picked.
const kit = "*KIT:2 +MUG:2 +TEA:4"

test "a bundle that's requested without its components is wrong input" with scenarios {
  with_tool(() => {
    expect run_requests([entry_json("K1", kit, "KIT:2")]) == becomes_loose("K1", "KIT")

    // The first such order is named, and the first such SKU in its request.
    expect run_requests([
      entry_json("K3", "*BOX:1 +PEN:1/1 {kit}", "KIT:2 BOX:1"),
      entry_json("K1", kit, "KIT:2"),
    ]) == becomes_loose("K3", "KIT")

    expect read_file("records") == earlier_records
  })
}

test "null components count as missing, on even one of two bundles, picked or not" with scenarios {
  // `entry_json` never writes a null.
  with_null = `
    {"order": "K2",
    "current": [
      {"sku": "KIT", "quantity": 2, "components":
        [{"sku": "MUG", "quantity": 2, "picked": 0}, {"sku": "TEA", "quantity": 4, "picked": 0}]},
      {"sku": "KIT", "quantity": 2, "components":
        [{"sku": "MUG", "quantity": 2, "picked": 2}, {"sku": "TEA", "quantity": 4, "picked": 2}]}],
    "requested": [
      {"sku": "KIT", "quantity": 2, "components":
        [{"sku": "MUG", "quantity": 2}, {"sku": "TEA", "quantity": 4}]},
      {"sku": "KIT", "quantity": 2, "components": null}]}
    `
  with_tool(() => {
    expect run_requests([entry_json("J1", "JAM:1", "JAM:2"), with_null])
      == becomes_loose("K2", "KIT")
    expect read_file("records") == earlier_records
  })
}

// This reads the saved records, as the warehouse would, and doesn't count lines as the rule does.
test "no records delete a bundle and insert a loose item of its SKU" (sample: SampleRequest)
    with scenarios {
  with_tool(() => {
    write_file("records", "")
    expect run_command("- --out records", input: file_of([sample])).exit_code <= 2
    saved = read_file("records") else panic("the file is never removed")
    changes =
      saved.lines().map(record => "{record[16..17]} {record[20..21]} {record[21..41].trim()}")
    for sku in Name.all {
      expect not (changes.has("D B {sku.name}") and changes.has("I L {sku.name}"))
    }
  })
}

test "a bundle can be removed, emptied, lowered, or made from or joined by a loose item"
    with scenarios {
  with_tool(() => {
    ran = run_requests([
      entry_json("K4", kit, "{kit} KIT:1"),
      entry_json("K5", "{kit} KIT:1", "KIT:3"),
      entry_json("K6", kit, "*KIT:2"),
      entry_json("K7", "KIT:2", kit),
      entry_json("K8", "*KIT:2 +MUG:2/2 +TEA:4/4", "*KIT:1 +MUG:2 +TEA:4"),
    ])
    expect ran.exit_code == 0
    expect read_file("records") == """
      K4          0001I004LKIT                 000001
      K5          0001D003CTEA                 000004
      K5          0002D002CMUG                 000002
      K5          0003D001BKIT                 000002
      K5          0004Q001LKIT                 000003
      K6          0001D003CTEA                 000004
      K6          0002D002CMUG                 000002
      K7          0001D001LKIT                 000002
      K7          0002I001BKIT                 000002
      K7          0003I002CMUG                 000002
      K7          0004I003CTEA                 000004
      K8          0001Q001BKIT                 000001

      """
  })
}
