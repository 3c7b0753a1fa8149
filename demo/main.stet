// Summarizes who in a company can use which system, and spots the people whose access is unusual.

import graphsummary { Summary }

const engineers = ["ada", "bo", "cy", "di", "ed", "flo"]
const accountants = ["gus", "hal", "ivy", "jo", "kit"]

fn grants(people: [Str], systems: [Str]) -> List<(Text, Text)> {
  var edges = List<(Text, Text)>()
  for person in people {
    for system in systems { edges.push((person, system)) }
  }

  edges
}

fn print_summary(summary: Summary<Text>) {
  description = summary.describe()
  Console.print("{summary.saving()}")
  for at, members in description.groups { Console.print("  group {at}: {members.join(", ")}") }
  for (g, h) in description.links { Console.print("  link: group {g} - group {h}") }
  for (a, b) in description.missing { Console.print("  missing: {a} - {b}") }
  for (a, b) in description.listed { Console.print("  listed: {a} - {b}") }
}

fn main() {
  engineering = grants(engineers, ["git", "builds", "logs", "pager"])
  finance = grants(accountants, ["ledger", "payroll", "invoices"])
  var summary = Summary.of(engineering + finance)

  summary.remove_edge("cy", "pager")
  summary.add_edge("cy", "payroll")
  print_summary(summary)

  if summary.neighbors("cy") is some(systems) {
    Console.print("cy can use {systems.sorted().join(", ")}")
  }

  for misfit in summary.misfits(1) {
    Console.print("{misfit.node} fits worst, with {misfit.exceptions()} exceptions")
  }
}
