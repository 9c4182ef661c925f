import ./helpers/sketches { garment_for }

fn ids(garments: [Garment]) -> List<Text> { garments.map(garment => copy garment.id) }

// The coat has the most left in all, but the least before its next fitting.
fn work_list() -> List<Garment> {
  [
    garment_for("ann", "x60 s50 s40 f20 s10", id: "dress"),
    garment_for("ann", "x90 r30 s30 f20 s600", id: "coat"),
    garment_for("ann", "s60 f15", id: "skirt"),
    garment_for("bo", "s5 f15 s70", id: "kilt"),
    garment_for("bo", "x10 r5 s20", id: "apron"),
    garment_for("ann", "x10", id: "scarf"),
  ]
}

test "the shortest work before a fitting goes first, up to the very last minute" {
  expect ids(plan(work_list(), ["ann"], 180).to_fit) == ["coat", "skirt", "dress"]
  expect ids(plan(work_list(), ["ann"], 179).to_fit) == ["coat", "skirt"]
  expect ids(plan(work_list(), ["ann"], 29).out_of_reach) == ["coat", "skirt", "dress"]
}

test "everyone who comes that day shares the time, and the rest are stuck" {
  expect ids(plan(work_list(), ["ann", "bo"], 90).to_fit) == ["kilt", "coat"]
  expect ids(plan(work_list(), ["ann"], 900).stuck) == ["kilt"]
  expect ids(plan(work_list(), [], 900).stuck) == ["dress", "coat", "skirt", "kilt"]
}

test "finishing only gets the time that the fittings leave" {
  expect plan(work_list(), ["ann"], 109).to_finish.is_empty()
  expect ids(plan(work_list(), ["ann"], 110).to_finish) == ["apron"]
}

test "spare time finishes anyone's garments, shortest first, and the older of two equals first" {
  garments = [
    garment_for("ann", "s50", id: "quilt"),
    garment_for("bo", "x5 r5 s10 s10", id: "old"),
    garment_for("ann", "x5 r5", id: "finished"),
    garment_for("ann", "s20 x90", id: "new"),
    garment_for("ann", "", id: "empty"),
    garment_for("bo", "s1", id: "bib"),
  ]
  expect ids(plan(garments, ["ann"], 91).to_finish) == ["bib", "old", "new", "quilt"]
  expect ids(plan(garments, [], 40).to_finish) == ["bib", "old"]
  expect plan(garments, [], 0).to_finish.is_empty()
}

test "a garment that's ready needs no time, and the older of two equals goes first" {
  twins = [garment_for("ann", "s30 f5", id: "old"), garment_for("ann", "s30 f5", id: "new")]
  expect ids(plan(twins, ["ann"], 59).to_fit) == ["old"]
  expect ids(plan([garment_for("ann", "x30 f45", id: "vest")], ["ann"], 0).to_fit) == ["vest"]
  expect plan([], ["ann"], 60).to_fit.is_empty()
}

test "only what's left of a step counts, also in choosing the shortest" {
  garments = [
    garment_for("ann", "s90 f15", id: "skirt"),
    garment_for("ann", "s120-50 f15", id: "dress"),
    garment_for("ann", "s20", id: "bib"),
    garment_for("ann", "s500-400-90", id: "quilt"),
  ]
  expect ids(plan(garments, ["ann"], 70).to_fit) == ["dress"]
  expect ids(plan(garments, ["ann"], 160).to_fit) == ["dress", "skirt"]
  expect ids(plan(garments, ["ann"], 189).to_finish) == ["quilt"]
}

type Short = Int where 1 <= it <= 40

test "no other choice would get more garments to a fitting" (lengths: List<Short>, minutes: u8) {
  few = lengths[..min(lengths.size, 8)]
  var most = 0
  for subset in 0..1 << few.size {
    var count = 0, total = 0
    for at, length in few {
      if (subset >> at) & 1 == 0 { continue }
      count += 1
      total += length
    }

    if total <= minutes { most = max(most, count) }
  }

  garments = few.map(length => garment_for("ann", "s{length} f10 s5"))
  expect plan(garments, ["ann"], minutes).to_fit.size == most
}
