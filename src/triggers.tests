import keys
import random
import sql
import tasks
import server/db
import server/scenarios
import server/test_db
import ./helpers {
  all_rows, execute_and_linger, execute_plainly, execute_together, new_team, test_keys, with_team,
}
import ./statements {
  are_refused_by, deleting, growing, insertion, is_refused_by, moving, nesting, pointing,
  refusal_in_race, trashing,
}
import ./tree

with scenarios
with Keys, keys.KeyChecks = test_keys()

// ## Shortcuts

test "a shortcut's target is a folder or a shortcut of its own team" {
  with_team(team => {
    other = new_team(team.client)
    (file, gone) = (team.file(team.root, "file", 0), team.folder(team.root, "gone"))
    _ = (team.folder(team.root, "last"), team.trash_and_purge(gone))
    for (parent, target) in [(team.root, file), (team.root, gone), (other.root, team.root)] {
      expect is_refused_by(
        "target_is_a_folder_or_shortcut",
        insertion(parent, "shortcut", target_id: target),
      )
    }

    execute_plainly(insertion(team.root, "shortcut", target_id: team.root))
  })
}

test "a shortcut whose target was purged can be copied, and nothing takes that target's place" {
  with_team(team => {
    gone = team.folder(team.root, "gone")
    shortcut = team.shortcut(team.root, "link", gone)
    _ = team.trash_and_purge(gone)
    expect team.copy_to(shortcut, team.root).int_at("target_id") == gone
    expect is_refused_by(
      "target_is_never_replaced",
      """
        insert into entry (id, team_id, parent_id, kind, name, name_key)
        select {gone}, team_id, id, 'file', 'new', 'new' from entry where id = {team.root}
        """,
    )
  })
}

test "the database allows just as long a chain of shortcuts as the server can follow" {
  with_team(team => {
    last = team.chain(team.root, team.root, tree.max_hops)
    expect is_refused_by("at_most_40_hops", insertion(team.root, "shortcut", target_id: last))
  })
}

test "only a live shortcut's target changes, and only to a folder or a shortcut of its team" {
  with_team(team => {
    (link, item) = (team.shortcut(team.root, "link", team.root), team.folder(team.root, "item"))
    part = team.shortcut(item, "part", team.root)
    (file, gone) = (team.file(team.root, "file", 0), team.folder(team.root, "gone"))
    _ = (team.trash(item), team.trash_and_purge(gone))
    for target in [file, gone, new_team(team.client).root] {
      expect is_refused_by("target_is_a_folder_or_shortcut", pointing(link, target))
    }

    newer = team.folder(team.root, "newer")
    expect is_refused_by("trash_is_sealed", pointing(part, newer))
    execute_plainly(pointing(link, newer))
    expect team.resolve("/link").int_at("id") == newer
  })
}

test "shortcuts form no loop, by one change, by two in a statement or as they're added" {
  with_team(team => {
    (a, b) = (team.shortcut(team.root, "a", team.root), team.shortcut(team.root, "b", team.root))
    last = team.chain(team.root, a, tree.max_hops - 1)
    expect is_refused_by("shortcuts_never_loop", pointing(a, last))
    expect is_refused_by(
      "shortcuts_never_loop",
      "update entry set target_id = {a + b} - id where id in ({a}, {b})",
    )

    // The new shortcut is its own target.
    expect is_refused_by("at_most_40_hops", insertion(team.root, "shortcut", target_id: last + 1))
  })
}

test "a changed target makes no chain too long, not even one that starts in the trash" {
  with_team(team => {
    (link, item) = (team.shortcut(team.root, "link", team.root), team.folder(team.root, "item"))
    behind = each(0, 9)
    _ = (team.chain(item, link, behind), team.trash(item))
    fitting = team.chain(team.root, team.root, tree.max_hops - 1 - behind)
    expect is_refused_by("at_most_40_hops", pointing(link, team.chain(team.root, fitting, 1)))
    execute_plainly(pointing(link, fitting))
  })
}

test "two shortcuts can't point at each other, even by a writer that reads an old snapshot" {
  with_team(team => {
    (a, b) = (team.shortcut(team.root, "a", team.root), team.shortcut(team.root, "b", team.root))
    expect refusal_in_race(pointing(a, b), pointing(b, a)).contains("shortcuts_never_loop")
    expect team.resolve("/a").int_at("id") == team.root
  })
}

test "a chain can't grow too long from both ends at once, even by a writer that reads an old snapshot" {
  with_team(team => {
    link = team.shortcut(team.root, "link", team.root)
    growths: List<sql.Statement> = [
      pointing(link, team.chain(team.root, team.root, tree.max_hops - 1)),
      insertion(team.root, "shortcut", target_id: link),
    ]
    first = each(0, 1)
    expect refusal_in_race(growths[first], growths[1 - first]).contains("at_most_40_hops")
  })
}

// ## Where an entry may go

test "the database allows just as deep a tree as the server can walk" {
  with_team(team => {
    (tall, trashed) = (team.folder(team.root, "tall"), team.folder(team.root, "trashed"))
    low = team.nest(team.root, tree.max_depth - 2)
    _ = (team.file(team.nest(tall, 1), "a", 0), team.nest(trashed, 2), team.trash(trashed))
    item = team.folder(team.root, "item")
    part = team.folder(item, "part")
    _ = (team.nest(part, 2), team.trash(item))
    lowest = team.nest(low, 2)

    for statement in [
      insertion(lowest, "file"),
      nesting(low, 3),
      moving(tall, low),
      moving(trashed, low),
      moving(part, low),
    ] {
      expect is_refused_by("live_within_100_levels", statement)
    }

    higher = team.get("/entries/{low}").int_at("parent_id")
    for statement in [
      nesting(low, 2),
      moving(tall, higher),
      moving(trashed, higher),
      moving(part, higher),
    ] {
      execute_plainly(statement)
    }
  })
}

test "two moves that each fit can't go too deep together, in one statement or at one time" {
  with_team(team => {
    tops = ["a", "b", "c"].map(name => team.folder(team.root, name))
    bottoms = tops.map(top => team.nest(top, 39))
    expect is_refused_by(
      "live_within_100_levels",
      """
        update entry set parent_id = case when id = {tops[1]} then {bottoms[0]} else {bottoms[1]} end
        where id = any({tops[1..]})
        """,
    )

    // The first hasn't committed when the second begins.
    _ = tasks.map_index(2, i => if i == 0 {
      execute_and_linger(moving(tops[1], bottoms[0]), 2s)
    } else {
      _ = tasks.sleep(1s)
      expect is_refused_by("live_within_100_levels", moving(tops[2], bottoms[1]))
    })
  })
}

test "two folders can't go into each other, even by a writer that reads an old snapshot" {
  with_team(team => {
    (a, b) = (team.folder(team.root, "a"), team.folder(team.root, "b"))
    (in_a, in_b) = (team.nest(a, 1), team.nest(b, 1))
    expect refusal_in_race(moving(a, in_b), moving(b, in_a)).contains("never_inside_itself")
    expect team.path_of(in_a) == "/b/d/a/d"
    expect is_refused_by("never_inside_itself", moving(a, a))
  })
}

test "nothing is added or moved where it can't be reached" {
  with_team(team => {
    (trashed, file) = (team.folder(team.root, "trashed"), team.file(team.root, "a", 0))
    inner = team.folder(trashed, "inner")
    _ = team.trash(trashed)
    expect is_refused_by("live_within_100_levels", insertion(inner, "file"))
    expect is_refused_by("live_within_100_levels", moving(file, inner))
    expect is_refused_by(
      "live_within_100_levels",
      """
        insert into entry (id, team_id, parent_id, kind, name, name_key)
        select id + 100, team_id, id + 100, 'folder', 'loop', 'loop' from entry where id = {inner}
        """,
    )
  })
}

// ## The trash

test "the database lets no restore revive what was trashed separately" {
  with_team(team => {
    (folder, live) = (team.folder(team.root, "folder"), team.folder(team.root, "live"))
    early = team.folder(folder, "early")
    inside_early = team.file(early, "a", 0)
    _ = (team.trash(early), team.trash(folder))
    before = all_rows()

    // It can't come back beside the folder, whole or in part.
    restore = moving(folder, team.root)
    expect are_refused_by("restore_stands_alone", [restore, moving(early, folder)])
    expect are_refused_by("restore_stands_alone", [restore, moving(inside_early, folder)])

    // Nor can it become part of a folder that's in the trash, or on its way there.
    expect is_refused_by("live_within_100_levels", moving(early, folder))
    expect are_refused_by("restore_stands_alone", [moving(early, live), trashing(live)])
    expect are_refused_by("restore_stands_alone", [trashing(live), restore])
    expect is_refused_by("trash_is_sealed", trashing(inside_early))
    expect all_rows() == before

    execute_plainly(restore)
    execute_plainly(moving(early, folder))
    expect team.path_of(inside_early) == "/folder/early/a"
  })
}

test "the database lets a part leave the trash only for a live folder, and with nothing else" {
  with_team(team => {
    (item, live) = (team.folder(team.root, "item"), team.folder(team.root, "live"))
    elsewhere = team.folder(team.root, "elsewhere")
    (part, sibling) = (team.folder(item, "part"), team.folder(item, "sibling"))
    (early, kept) = (team.folder(part, "early"), team.file(part, "kept", 0))
    inside_early = team.file(early, "a", 0)
    _ = (team.trash(early), team.trash(item))
    before = all_rows()

    restore = moving(part, team.root)
    for other in [early, inside_early, sibling, item, live] {
      expect are_refused_by("restore_stands_alone", [restore, moving(other, part)])
      expect are_refused_by("restore_stands_alone", [moving(other, elsewhere), restore])
    }

    expect is_refused_by(
      "restore_stands_alone",
      "update entry set parent_id = {live} where id in ({part}, {inside_early})",
    )
    expect are_refused_by("restore_stands_alone", [restore, trashing(kept)])

    // It can't move within its item, join another or become one.
    expect is_refused_by("live_within_100_levels", moving(kept, sibling))
    expect is_refused_by("live_within_100_levels", moving(inside_early, part))
    expect is_refused_by("trash_is_sealed", trashing(part))
    expect all_rows() == before

    execute_plainly(restore)
    expect team.path_of(kept) == "/part/kept"
  })
}

test "the database lets no part overfill a quota" {
  with_team(team => {
    (item, small) = (team.folder(team.root, "item"), team.folder(team.root, "small"))
    part = team.file(item, "part", 5)
    _ = (team.trash(item), team.set_quota(small, 4))
    restore: List<sql.Statement> = [moving(part, small), growing([item], -5)]
    expect are_refused_by("usage_adds_up", restore)
    expect are_refused_by("within_quota", restore + [growing([small, team.root], 5)])
  })
}

test "the database deletes only what's in the trash, and only with all that's beneath it" {
  with_team(team => {
    (empty, trashed) = (team.folder(team.root, "empty"), team.folder(team.root, "trashed"))
    (inner, part) = (team.folder(trashed, "inner"), team.folder(trashed, "part"))
    inside_part = team.file(part, "a", 0)
    shortcut = team.shortcut(team.root, "link", empty)
    _ = team.trash(trashed)

    doomed: List<List<Int>> = [
      [empty],
      [shortcut],
      [inner, empty],
      [trashed, inner, part, inside_part, empty],
      [team.root, empty, shortcut],
    ]
    for ids in doomed { expect is_refused_by("only_trash_is_deleted", deleting(ids)) }
    expect is_refused_by("parent_is_a_folder", deleting([part]))

    execute_plainly(deleting([part, inside_part]))
    execute_plainly(deleting([trashed, inner]))
  })
}

test "a part can't be deleted once its item is restored, even by a writer that reads an old snapshot" {
  with_team(team => {
    item = team.folder(team.root, "item")
    part = team.file(item, "part", 0)
    _ = team.trash(item)
    expect refusal_in_race(moving(item, team.root), deleting([part]))
      .contains("only_trash_is_deleted")
    expect team.path_of(part) == "/item/part"
  })
}

// ## Usage

test "usage has to add up in every folder that a write touches, but only by the commit" {
  with_team(team => {
    (from, to) = (team.folder(team.root, "from"), team.folder(team.root, "to"))
    file = team.file(from, "file", 5)
    change: List<sql.Statement> = match each(0..7) {
      0 => [insertion(to, "file", 3), growing([to], 3), growing([team.root], 3)]
      1 => [growing([file], 3), growing([from], 3), growing([team.root], 3)]
      2 => [moving(file, to), growing([from, team.root], -5), growing([to, team.root], 5)]
      3 => [trashing(file), growing([from], -5), growing([team.root], -5)]
      4 => {
        _ = team.trash(from)
        [moving(file, to), growing([from], -5), growing([to, team.root], 5)]
      }
      5 => {
        _ = team.trash(from)
        [deleting([file]), growing([from], -5)]
      }
      else => {
        _ = team.trash(file)
        [moving(file, to), growing([to], 5), growing([team.root], 5)]
      }
    }

    for left_out in 0..change.size {
      expect are_refused_by("usage_adds_up", change[..left_out] + change[left_out + 1..])
    }

    execute_together(change)
  })
}

// Runs the statements, and says whether each folder's usage is then the sum of its children's, and
// whether the database would commit them. It keeps none of them.
fn usage_verdicts(statements: [sql.Statement]) -> (Bool, Bool) {
  with db.Pool = db.new_pool(), db.Db = test_db.of_scene() {
    var adds_up = false
    db.transaction_no_retry(tx => {
      for statement in statements { _ = tx.execute_and_count(statement) }
      adds_up = tx.all<Int>("""
        select id from entry folder where kind = 'folder'
          and bytes <> (select coalesce(sum(bytes), 0) from entry where parent_id = folder.id)
        """)
        .is_empty()
      _ = tx.execute_and_count("set constraints all immediate")
      tx.rollback()
    }) catch e {
      expect "{e.detail()}".contains("usage_adds_up")
      return (adds_up, false)
    }

    (adds_up, true)
  }
}

test "whatever a transaction's writes and their order, it's refused just if usage doesn't add up" {
  set_time_limit(2m)
  with_team(team => {
    (a, b) = (team.folder(team.root, "a"), team.folder(team.root, "b"))
    (inner, item) = (team.folder(a, "inner"), team.folder(b, "item"))
    (grown, doomed) = (team.file(a, "grown", 9), team.file(a, "doomed", 1))
    part = team.folder(item, "part")
    _ = (team.file(inner, "moved", 1), team.file(b, "kept", 9), team.file(item, "kept", 9))
    purged = [part, team.file(part, "purged", 1)]
    _ = team.trash(item)

    // Each shifts one byte, so that what's left out of one often makes up for another's.
    changes: List<List<sql.Statement>> = [
      [growing([grown], 1), growing([a], 1), growing([team.root], 1)],
      [growing([grown, a], -1), growing([team.root], -1)],
      [insertion(b, "file", 1), growing([b, team.root], 1)],
      [moving(inner, b), growing([a], -1), growing([b], 1)],
      [trashing(doomed), growing([a, team.root], -1)],
      [deleting(purged), growing([item], -1)],
    ]

    var rng = random.new(1), accepted = 0
    for _ in 0..300 {
      var statements = List<sql.Statement>()
      for change in changes {
        if rng.below(2) == 0 { statements.append(change.filter(_ => rng.below(6) > 0)) }
      }

      rng.shuffle(edit statements)
      (adds_up, is_accepted) = usage_verdicts(statements)
      expect is_accepted == adds_up
      if is_accepted { accepted += 1 }
    }

    expect 50 < accepted < 250
  })
}

test "usage is checked for a writer that asks for it early, even in the middle of a statement" {
  with_team(team => {
    file = team.file(team.root, "file", 5)
    early: sql.Statement = "set constraints all immediate"
    (right, wrong) = (growing([file, team.root], 1), growing([file], 1))
    expect are_refused_by("usage_adds_up", [right, early, wrong])
    expect are_refused_by("usage_adds_up", [right, early, "set constraints all deferred", wrong])
    execute_together([
      early,
      right,
      """
        with grown as (update entry set bytes = bytes + 3 where id = {team.root})
        insert into entry (team_id, parent_id, kind, name, name_key, bytes)
        select team_id, id, 'file', 'new', 'new', 3 from entry where id = {team.root}
        """,
    ])
    expect team.usages([team.root]) == [9]
  })
}

test "a new folder can't come with usage" {
  with_team(team => {
    expect are_refused_by("usage_adds_up", [
      insertion(team.root, "folder", 3),
      growing([team.root], 3),
    ])
  })
}
