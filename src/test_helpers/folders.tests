// Folders of pieces for the tests.
import ../cells { Dialect }
import ../planner { Lookup, Plan }
import ../schema { Files }
import ../split
import ../tables
import ./pipeline

// The pieces that `split` makes.
pub fn best(input: [u8]) -> Files { pipeline.run(input).pieces.files }

// The pieces for these lookups, whether or not they save space.
pub fn planned(input: [u8], lookups: List<Lookup> = []) -> Files {
  plan = Plan { lookups, saving: 0, is_best: true }
  split.make_pieces(input, tables.read_document(input, Dialect {}), plan).files
}
