// These tests judge the lists of a thinned file by trying every other list that a table could have.
import ./plain
import ./samples
import ./tables { TableFile }
import ./thin

// Both kinds have short axes, on which the search's arithmetic is exact.
type Kind = two_axes | one_axis

fn draw(seed: u64, kind: Kind) -> TableFile {
  match kind {
    :two_axes => samples.crowded_file(seed)
    :one_axis => samples.curves_file(seed, 9, 14)
  }
}

// A table on a list, and every list that would keep it within its tolerance if its other axes
// stayed as they are.
data Tenant { values_per_line: Int, suited_by: List<List<i32>> }

// Returns the tables that use one of the thinned file's lists.
fn tenants(original: TableFile, thinned: TableFile, list: Size) -> List<Tenant> {
  var found = List<Tenant>()
  for at, table in thinned.tables {
    d = table.axes.find(list) else continue
    axis = original.axes[original.tables[at].axes[d]]
    suited_by = every_list(axis).filter(values => {
      var axes = table.axes.map(used => thinned.axes[used])
      axes[d] = samples.axis(axis.name, values)
      plain.is_close_on(original, at, axes)
    })

    values_per_line = table.values.size / thinned.axes[list].ticks.size
    found.push(Tenant { values_per_line, suited_by })
  }

  found
}

// Returns each choice of an axis's values that has the ends and the essential ones, shortest first.
fn every_list(axis: Axis) -> List<List<i32>> {
  var lists: List<List<i32>> = [[axis.ticks[0].value]]
  for tick in axis.ticks[1..] {
    longer = lists.map(list => list + [tick.value])
    lists = if tick.is_essential { longer } else { lists + longer }
  }

  lists.filter(list => list.last() == axis.ticks.last()?.value).sorted_by(list => list.size)
}

// Returns the length of the shortest list that suits all of these tables.
fn shortest(tenants: [Tenant]) -> Size {
  list = tenants[0].suited_by.first_where(list => tenants.all(tenant => tenant.suited_by.has(list)))
  list?.size else panic("the list that they have suits them")
}

test "no list is longer than its tables need" (seed: u64, kind: Kind) {
  original = draw(seed, kind)
  thinned = thin.thin(original)
  for list, axis in thinned.axes {
    users = tenants(original, thinned, list)
    expect users.is_empty() or axis.ticks.size == shortest(users)
  }
}

// Returns the bytes of the shortest list for these tables, and of their values. Its name is one
// byte.
fn least_bytes(tenants: [Tenant]) -> Int {
  count = shortest(tenants)
  7 + 4 * count + count.ceil_div(8) + 4 * count * tenants.sum(tenant => tenant.values_per_line)
}

test "no table shares a list if having its own would make the file smaller" (
  seed: u64,
  kind: Kind,
) {
  original = draw(seed, kind)
  thinned = thin.thin(original)
  for list in 0..thinned.axes.size {
    users = tenants(original, thinned, list)
    if users.size < 2 { continue }
    for at, user in users {
      others = (copy users[..at]) + users[at + 1..]
      expect least_bytes([user]) + least_bytes(others) >= least_bytes(users)
    }
  }
}

test "no table is suited by a shorter list of its axis that's in the file" (seed: u64, kind: Kind) {
  original = draw(seed, kind)
  thinned = thin.thin(original)
  for list, axis in thinned.axes {
    shorter = thinned.axes
      .filter(other => other.name == axis.name and other.ticks.size < axis.ticks.size)
      .map(other => other.ticks.map(tick => tick.value))
    for user in tenants(original, thinned, list) {
      expect not shorter.any(values => user.suited_by.has(values))
    }
  }
}
