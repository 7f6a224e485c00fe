// Shared by database.tests and triggers.tests. No route should be able to break the database's
// rules, so those try them with plain statements.
import sql
import tasks
import server/db
import server/test_db
import ./helpers { execute_and_linger, execute_together }

// ## Building statements

// Adds a row to the team of its parent.
pub fn insertion(
  parent_id: Int,
  kind: Str,
  bytes: Int = 0,
  target_id: Int? = none,
) -> sql.Statement {
  """
    insert into entry (id, team_id, parent_id, kind, name, name_key, bytes, target_id)
    select (select max(id) + 1 from entry), team_id, id, {kind}, 'new', 'new', {bytes}, {target_id}
    from entry where id = {parent_id}
    """
}

// Adds folders to a parent's team in one statement, each inside the last.
pub fn nesting(parent_id: Int, levels: Int) -> sql.Statement {
  """
    insert into entry (id, team_id, parent_id, kind, name, name_key)
    select last.id + n, team_id, case when n = 1 then entry.id else last.id + n - 1 end,
      'folder', 'new', 'new'
    from entry, (select max(id) as id from entry) last, generate_series(1, {levels}) n
    where entry.id = {parent_id}
    """
}

pub fn growing(ids: [Int], bytes: Int) -> sql.Statement {
  "update entry set bytes = bytes + {bytes} where id = any({ids})"
}

pub fn moving(id: Int, parent_id: Int) -> sql.Statement {
  """
    update entry
    set parent_id = {parent_id}, trashed_at = null, trashed_by = null, old_path = null, old_folder_ids = null
    where id = {id}
    """
}

pub fn pointing(id: Int, target_id: Int) -> sql.Statement {
  "update entry set target_id = {target_id} where id = {id}"
}

pub fn trashing(id: Int) -> sql.Statement {
  """
    update entry
    set parent_id = null, trashed_at = now(), trashed_by = 'ann', old_path = '/a', old_folder_ids = array[parent_id]
    where id = {id}
    """
}

pub fn deleting(ids: [Int]) -> sql.Statement { "delete from entry where id = any({ids})" }

// ## Trying them

pub fn is_refused_by(rule: Str, statement: sql.Statement) -> Bool {
  are_refused_by(rule, [statement])
}

pub fn are_refused_by(rule: Str, statements: [sql.Statement]) -> Bool {
  execute_together(statements) catch e { return "{e.detail()}".contains(rule) }
  false
}

// Why the second statement is refused, when it begins before the first has committed. It's tried
// both with a snapshot for each statement, and with one for the whole transaction.
pub fn refusal_in_race(first: sql.Statement, second: sql.Statement) -> Text {
  is_serializable = each(false, true)
  refusals = tasks.map_index(2, i => if i == 0 {
    execute_and_linger(first, 2s)
    Text()
  } else {
    _ = tasks.sleep(1s)
    with db.Pool = db.new_pool(), db.Db = test_db.of_scene() {
      {
        if is_serializable {
          db.serializable(tx => tx.execute(second))
        } else {
          db.read_committed(tx => tx.execute(second))
        }

        Text()
      } catch e {
        "{e.detail()}"
      }
    }
  })

  refusals[1]
}
