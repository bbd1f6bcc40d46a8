// These tests break each of the store's rules on purpose, which the commands never do.
import error
import system { FakeDisk }
import server/rules
import ../fixtures { bare_femur, lift_ja, map_b, map_femur, two_open_jackets }
import ../helpers { is_allowed, quarry_after, rectangle, slab }

// Whether the rules allow this edit of a quarry with one closed jacket and one open one.
fn allows(make_edit: fn(edit Quarry) fails Refusal) -> Bool {
  before = quarry_after([
    map_femur,
    "BONE tibia 100 300 {rectangle(0, 1_000, 800, 200)}",
    "OPEN shut",
    "ADD shut femur",
    "CLOSE shut",
    "OPEN ajar",
    "ADD ajar tibia",
  ])
  var after = copy before
  make_edit(edit after)
  is_allowed(before, after)
}

test "a bone can't be put in a trench" {
  expect allows(quarry => quarry.put_piece(slab("rib", 0, 500, 100, 30)))
  y = each(300, 900)
  expect not allows(quarry => quarry.put_piece(slab("rib", 0, y, 100, 30)))
}

test "a trench can't be drawn through a bone" {
  expect not allows(quarry => {
    blind = plans.grow(quarry.pieces_of("tibia"), [], Parameters { trench: 900 })
    quarry.set_plan("ajar", blind)
  })
}

test "a jacket can't be closed under a higher limit than the quarry's" {
  expect allows(quarry => quarry.close("ajar"))
  expect not allows(quarry => {
    quarry.close("ajar")
    quarry.parameters.limit = 10
  })
}

test "two jackets that clash can't both be closed, in one change or in two" {
  neither = quarry_after(two_open_jackets)
  var first = copy neither
  close_blindly(edit first, "ja")
  var both = copy first
  close_blindly(edit both, "jb")
  expect is_allowed(neither, first)
    and not is_allowed(first, both)
    and not is_allowed(neither, both)
}

test "a closed jacket can't gain or lose a warning" {
  var warned = quarry_after(bare_femur), silent = quarry_after(bare_femur)
  warned.close("j2")
  close_blindly(edit silent, "j2")

  var gained = copy silent, lost = copy warned
  gained.jackets.put("j2", warned.jacket("j2"))
  lost.jackets.put("j2", silent.jacket("j2"))
  expect not is_allowed(silent, gained) and not is_allowed(warned, lost)
}

test "a closed jacket can't be removed or reopened, and its bones can't be moved or erased" {
  expect not allows(quarry => quarry.jackets.remove("shut"))
  expect not allows(quarry => quarry.jackets.put("shut", Jacket()))
  expect not allows(quarry => quarry.put_piece(slab("femur", 1, 0, 999, 200)))
  expect not allows(quarry => quarry.pieces.remove(("femur", 0)))
}

test "a jacket can be lifted and go back in the ground, but can't take another limit" {
  closed = quarry_after(["BONE femur 100 300 0,0 900,0 0,200", "OPEN j", "ADD j femur", "CLOSE j"])
  var lifted = copy closed
  lifted.lift("j")
  expect is_allowed(closed, lifted) and is_allowed(lifted, closed)

  var reclosed = Jacket()
  reclosed.replan("j", copy closed.jacket("j").plan)
  reclosed.close("j", 999, [])
  var relaxed = copy closed
  relaxed.jackets.put("j", reclosed)
  expect not is_allowed(closed, relaxed) and not is_allowed(lifted, relaxed)
}

// Whether the rules let `ja` go back in the ground, if it was lifted before these lines.
fn allows_unlift_after(lines: [Str]) -> Bool {
  before = quarry_after(lift_ja + lines)
  var after = copy before, jacket = before.jacket("ja")
  jacket.unlift("ja")
  after.jackets.put("ja", jacket)
  is_allowed(before, after)
}

test "a lifted jacket can go back in the ground under a lower limit, or beside an open jacket" {
  expect allows_unlift_after(["SET limit 50"])
  expect allows_unlift_after([map_b, "OPEN jb", "ADD jb b"])
}

test "a lifted jacket can't go back around a new bone, into a trench or beside a closed jacket" {
  expect not allows_unlift_after(["BONE rib 100 200 0,200 600,200 600,220"])
  expect not allows_unlift_after(["BONE deep 600 700 0,0 400,0 200,90", "OPEN jb", "ADD jb deep"])
  expect not allows_unlift_after([map_b, "OPEN jb", "ADD jb b", "CLOSE jb"])
}

// The index refuses this when the change is saved, so it takes a real store.
test "a change can't leave a piece in two jackets"
    with Fs, Disk, FileInfo, FileControl = FakeDisk.new() {
  with saved_state.Store = database.open_in("data") {
    database.change(rules.no_caller(), (quarry, _) => {
      quarry.put_piece(slab("femur", 0, 0, 1_000, 200))
      quarry.open("first")
      quarry.open("twin")
      quarry.add("first", [PieceId { bone: "femur" }])
    })

    expect database.change(rules.no_caller(), (quarry, _) => {
      quarry.set_plan("twin", copy quarry.jacket("first").plan)
    }) fails error.Error { status: 409, .. }

    expect database.state().jacket("twin").plan is none
  }
}
