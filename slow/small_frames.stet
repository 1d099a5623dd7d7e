// Fills a server with the smallest frames, which takes too long for test/. After `stet build`, run:
//
//     stet build slow/small_frames.stet -o tmp/small_frames
//     (export PROGRAM=$PWD/tmp/main PORT=8099 URL=http://127.0.0.1:8099
//       script=$PWD/tmp/small_frames; cd "$(mktemp -d)" && "$script")
import /test/client { server_url }
import /test/filling { try_filling_with }

fn main() {
  url = server_url()
  try_filling_with(url, "64M", none, Map())
  try_filling_with(url, "64M", "bias", Map.of_pairs([("binning", "2x2")]))
}
