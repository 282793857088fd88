// Lays out what the command prints.

import ./check { Findings }
import ./circuits
import ./coil { Coil }
import ./drawing
import ./faults { Fault }

fn heading(design: Coil) -> Text {
  layout = design.grid
  size = "{layout.rows.with_noun("row")} of {layout.tubes_per_row.with_noun("tube")}"
  "Coil: {size}, {design.unused.size.with_commas()} unused\n"
}

fn fault_list(design: Coil, found: [Fault]) -> Text {
  var text = "Faults\n"
  for fault in found.sorted_by(each_fault => each_fault.rank) {
    text.add("  [{Char(fault.letter)}] {fault.title}: {fault.describe(design.grid)}\n")
  }

  text
}

pub fn write(design: Coil, findings: Findings) -> Text {
  var sections: List<Text> = [heading(design), circuits.list(design, findings.flow)]
  sections.push("Front face\n" + drawing.draw(design, findings.tall, findings.faults, :front))
  sections.push(
    "Back face, as seen through the coil from the front\n"
      + drawing.draw(design, findings.tall, findings.faults, :back)
  )
  sections.push(
    "{drawing.legend}\n" + if findings.tall.is_empty() { "" } else { "{drawing.tall_legend}\n" }
  )
  if findings.passes() {
    sections.push("PASS\n")
  } else {
    sections.push(fault_list(design, findings.faults))
    sections.push("FAIL: {findings.faults.size.with_noun("fault")}\n")
  }

  sections.join("\n")
}
