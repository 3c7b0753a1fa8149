// Large groups whose members have edges of their own.

import graphsummary { Description, Summary }
import random

import ./graphs { Few, all_edges, span }

pub const first_folder = 10_000_000

// Two roles of this many people, who are numbered from 0. The first role has the systems -1 to -10,
// the second has -11 to -20, and everyone has a home folder.
pub fn staff(size: Size) -> Summary<Int> {
  people = span(0, 2 * size - 1)
  groups: List<List<Int>> = [people[..size], people[size..], span(-10, -1), span(-20, -11)]
  Summary.restore(Description {
    groups: groups + people.map(person => [first_folder + person]),
    links: [(0, 2), (1, 3)],
    listed: people.map(person => (person, first_folder + person)),
  })
}

// Takes the first role's systems from each of these people, and gives them the second's.
pub fn change_role(edit summary: Summary<Int>, people: [Int]) {
  for (person, system) in all_edges(people, span(-10, -1)) {
    summary.remove_edge(person, system)
    summary.add_edge(person, system - 10)
  }
}

// What people have besides their role's systems. Each team of 1 + `teammates` people has some lone
// folders, and a group of files. Each person also has contacts, who are drawn from everyone.
pub data Extras { teammates: Few, folders: Few, files: Few, contacts: Few }

// Adds the extras of the people from 0 up to `count`, and groups none of them but the files.
pub fn Extras.add_to(self, edit graph: Description<Int>, count: Size, seed: Int) {
  var rng = random.new(seed), next = 2 * first_folder
  for team in span(0, count - 1).chunks(1 + @teammates) {
    things = span(next, next + @folders + @files - 1)
    next += things.size
    graph.groups.append(things[..@folders].map(folder => [folder]))
    if @files > 0 { graph.groups.push(things[@folders..]) }
    graph.listed.append(all_edges(team, things))
  }

  var contacts = Set<(Int, Int)>()
  for person in 1..count {
    for _ in 0..@contacts { contacts.add((person, rng.below(person))) }
  }

  graph.listed.append(contacts.into_list())
}

pub fn Extras.staff(self, size: Size, seed: Int) -> Summary<Int> {
  var graph = staff(size).describe()
  @add_to(edit graph, 2 * size, seed)
  Summary.restore(graph)
}
