// Summarizes two departments of 320,000 people in all, who each have five contacts.

import graphsummary { Search }

import ../test/departments { departments, summarized }

fn main() -> u8 {
  if summarized(departments(320_000, true), Search {}).fraction() >= 0.215 { 0 } else { 1 }
}
