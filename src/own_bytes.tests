import ./encoding { Encoding }
import ./names { Name }
import ./sample_moves { sample_move }
import ./samples { encode }

const aliases: List<Text> = ["/opt/app/v1"]

fn offsets_in(searched: Searched) -> List<Size> {
  :bare(matches) = searched.matches else panic("it isn't a manifest")
  matches.map(found => found.offset)
}

// Returns the offsets of the findings and of the unclear places.
fn around(before: [u8], data: [u8], after: [u8]) -> (List<Size>, List<Size>) {
  (bytes, move) = (concat([before, data, after]), sample_move("/srv", aliases))
  var own = OwnBytes(:memory(bytes), move)
  own.leave_out(before.size, before.size + data.size)
  searched = own.finish()
  (offsets_in(searched), searched.unclear.map(place => place.offset))
}

test "only what's around the data is listed, at its offset in the zip" {
  text = "\0/opt/app\0/opt/apple\0"
  expect around(text, text, text) == ([1, 43], [10, 52])
}

test "the data decides how a location just before it ends" {
  expect around("\0/opt/app", "\n", "PK") == ([1], [])
  expect around("\0/opt/app", "2", "PK") == ([], [1])
  expect around("\0/opt/app", "", "PK") == ([], [1])
}

test "a location that runs into the data isn't listed, and hides no other" {
  expect around("\0/opt", "/app\n", "PK") == ([], [])
  expect around("\0/opt/app", "/v1\n", "PK") == ([], [1])
}

test "wide text is read as it is in the whole zip, wherever the data ends" {
  data = List.filled(each(1..=4), u8(1))
  after = concat([[0; 8], encode("/opt/app", each(Encoding.all)), [0; 8]])
  move = sample_move("/srv", aliases)
  var whole = Source.plain(:memory(data + after))
  searched = file_search.search_file(Name { path: "z".bytes }, edit whole, move)
  expected = offsets_in(searched)
  expect expected.size == 1 and around([], data, after) == (expected, [])
}
