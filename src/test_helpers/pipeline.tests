// Takes a file through each stage of `split`, in memory.
import ../cells { Dialect }
import ../dependencies { Findings, Search }
import ../offers
import ../planner { Plan }
import ../split { Pieces }
import ../tables { Document }

pub data Outcome { document: Document, findings: Findings, plan: Plan, pieces: Pieces }

pub fn run(input: [u8], dialect: Dialect = Dialect {}, search: Search = Search {}) -> Outcome {
  from input

  document = tables.read_document(input, dialect)
  source = document.contents
  findings = dependencies.discover(source, search)
  plan = planner.plan(source.columns.size, offers.collect(source, findings))
  Outcome { pieces: split.make_pieces(input, document, plan), document, findings, plan }
}
