// Handing in points.
import server/scenarios
import ../main { with_server }
import ./garden { faucet, hand_in, lawn, mark_out, ready_bed, sheet_of, sign_up, sunny_end, wants }

with scenarios

test "a household hands in its points, and may change its mind" {
  with_server(() => {
    (sam, ann) = (sign_up("sam"), sign_up("ann"))
    bed = mark_out(sam, [ann])
    expect ann.get("{bed}/points").status() == 404
    expect sam.get(bed).json_at("households") == `[{"name":"ann","has_points":false}]`
    for sheet in [sunny_end, faucet] {
      hand_in(ann, bed, sheet)
      expect ann.get("{bed}/points").body == sheet
    }

    expect sam.get(bed).json_at("households") == `[{"name":"ann","has_points":true}]`
    expect sam.get("{bed}/points").status() == 403
    expect sam.put("{bed}/points", faucet).status() == 403
  })
}

test "a sheet's parts may come in any order, and are shown in order along the bed" {
  with_server(() => {
    ([ann], bed) = ready_bed(lawn, [("ann", sheet_of([(1000, 1200, 20), (0, 400, 80)]))])
    expect ann.get("{bed}/points").body == sheet_of([(0, 400, 80), (1000, 1200, 20)])
  })
}

test "points that don't fit the bed are refused, and the earlier ones stand" {
  with_server(() => {
    sam = sign_up("sam")
    bed = mark_out(sam, [sam])
    hand_in(sam, bed, sunny_end)
    for (wrong, code) in [
      (sheet_of([(0, 1000, 30), (1000, 1201, 70)]), "past_the_end"),
      (sheet_of([(0, 1001, 30), (1000, 1200, 70)]), "overlapping"),
      (wants(500, 600), "nothing_usable"),
    ] {
      refused = sam.put("{bed}/points", wrong)
      expect refused.status() == 400 and refused.text_at("error") == code
    }

    for wrong in [(0, 300, 0), (0, 300, -5), (0, 300, 1_000_001), (0, 0, 100)] {
      expect sam.put("{bed}/points", sheet_of([wrong])).status() == 400
    }

    expect sam.put("{bed}/points", sheet_of([])).status() == 400
    expect sam.get("{bed}/points").body == sunny_end
  })
}

test "a sheet takes 100 parts, and no more" {
  with_server(() => {
    sam = sign_up("sam")
    bed = mark_out(sam, [sam])
    longest = sheet_of(List.filled_by(100, i => (2 * i, 2 * i + 1, 1_000_000)))
    too_long = sheet_of(List.filled_by(101, i => (2 * i, 2 * i + 1, 1)))
    hand_in(sam, bed, longest)
    expect sam.put("{bed}/points", too_long).status() == 400
    expect sam.get("{bed}/points").body == longest
  })
}
