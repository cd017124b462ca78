// Writes version 1 of the format, as the program once did. Tests use it to make old files, and as
// the plain version of the compressor.
import ./arithmetic
import ./encoder
import ./model { Counts }
import ./neighbors { Span }
import ./plain_bounds
import ./samples
import ./space { Bounds, Point }
import ./tree { Encoded, Header, RunBytes }

pub fn encode(points: [Point], run_size: u32 = tree.standard_run_size) -> Encoded {
  bounds = plain_bounds.around(points)
  sorted = samples.sorted_offsets(points)
  (levels, cubes) = encoder.encode_levels(sorted, proof_only(sorted), bounds, 0, run_size)
  spans = neighbors.run_spans(u32(cubes.size), run_size)
  counts = spans.map(span => encode_counts(cubes[span.start..span.end]))
  header = Header { bounds, point_count: u32(points.size) }
  Encoded { version: :linked, header, levels: levels + [counts] }
}

fn encode_counts(positions: [Span]) -> RunBytes {
  var coder = arithmetic.Encoder.new(), counts = Counts.new()
  for position in positions { _ = counts.code(edit coder, u32(position.size())) }
  RunBytes { coded: coder.finish() }
}
