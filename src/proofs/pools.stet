part of pools

// What `are_the_pools` says, before the pools are described.
spec fn are_the_groups(grid: Grid, table: Table, groups: [Group]) -> Bool {
  (every group in groups { is_whole(grid, table, group.material, group.spans) })
    and every at: Point {
      (if table.phase_in(grid.get(at)) == :liquid {
        any group in groups { covers(group.spans, at) }
      })
        and every b in 0..groups.size {
          every a in 0..b {
            not (covers(groups[a].spans, at) and covers(groups[b].spans, at))
          }
        }
    }
}

// Whether the liquid runs before `done` have groups, which they share just when they share leaders.
spec fn are_numbered(
  runs: Runs,
  is_liquid: [Bool],
  leaders: [Size],
  group_of: [Size],
  groups: [Group],
  done: Int,
) -> Bool {
  done <= runs.all.size
    and runs.all.size == is_liquid.size == leaders.size == group_of.size
    and every a in 0..done {
      if is_liquid[a] {
        group_of[a] < groups.size
          and runs.all[a].cell == :material(groups[group_of[a]].material)
          and every b in 0..done {
            if is_liquid[b] { (group_of[a] == group_of[b]) == (leaders[a] == leaders[b]) }
          }
      }
    }
}

// Whether each group has the spans of its runs before `done`, and no others.
spec fn are_filed(
  runs: Runs,
  is_liquid: [Bool],
  group_of: [Size],
  groups: [Group],
  done: Int,
) -> Bool {
  done <= runs.all.size
    and runs.all.size == is_liquid.size == group_of.size
    and (every run in 0..done {
      if is_liquid[run] {
        group_of[run] < groups.size and groups[group_of[run]].spans.has(runs.all[run].span)
      }
    })
    and every number, group in groups {
      group.spans.size > 0 and every span in group.spans {
        run = runs.position_of(span.first())
        0 <= run < done
          and is_liquid[run]
          and group_of[run] == number
          and runs.all[run].span == span
      }
    }
}

spec fn marks_liquids(table: Table, runs: Runs, is_liquid: [Bool]) -> Bool {
  is_liquid.size == runs.all.size
    and every at, run in runs.all { is_liquid[at] == (table.phase_in(run.cell) == :liquid) }
}

// Whether each group covers just the liquid cells whose runs have its number.
spec fn follow_runs(table: Table, runs: Runs, group_of: [Size], groups: [Group]) -> Bool {
  every number, group in groups {
    every at: Point {
      covers(group.spans, at)
        == (table.phase_in(runs.grid.get(at)) == :liquid
          and group_of.get(runs.position_of(at)) == number)
    }
  }
}

proof fn filed(table: Table, runs: Runs, is_liquid: [Bool], group_of: [Size], groups: [Group]) {
  require marks_liquids(table, runs, is_liquid),
    are_filed(runs, is_liquid, group_of, groups, runs.all.size)
  claim follow_runs(table, runs, group_of, groups)
  claim every group in groups {
    table.phase_in(runs.grid.get(group.spans[0].first())) == :liquid
      and covers(group.spans, group.spans[0].first())
      and every span in group.spans { span.is_inside(runs.grid) }
  }
}

proof fn gathered(
  table: Table,
  runs: Runs,
  is_liquid: [Bool],
  leaders: [Size],
  group_of: [Size],
  groups: [Group],
) {
  require marks_liquids(table, runs, is_liquid), runs.are_grouped_by(leaders, is_liquid)
  require are_numbered(runs, is_liquid, leaders, group_of, groups, runs.all.size)
  require are_filed(runs, is_liquid, group_of, groups, runs.all.size)
  require every group in groups { are_in_reading_order(runs.grid, group.spans) }
  claim are_the_groups(runs.grid, table, groups)

  filed(table, runs, is_liquid, group_of, groups)
  prove every group in groups { is_whole(runs.grid, table, group.material, group.spans) } by {
    prove every at: Point {
      if covers(group.spans, at) { runs.grid.get(at) == :material(group.material) }
    }

    prove every at: Point {
      if covers(group.spans, at) {
        every other: Point {
          covers(group.spans, other) == same_region(runs.grid, at, other)
        }
      }
    } by {
      prove are_all_chosen(runs, is_liquid, runs.grid.get(at))
      prove every other: Point {
        covers(group.spans, other) == same_region(runs.grid, at, other)
      } by {
        if runs.grid.get(other) is not :wall {
          groups_are_regions(runs, leaders, is_liquid, at, other)
        }
      }
    }
  }
}

proof fn described(grid: Grid, table: Table, groups: [Group], pools: [Pool]) {
  require are_the_groups(grid, table, groups), pools.size == groups.size
  require every at, pool in pools {
    pool.material == groups[at].material and pool.spans == groups[at].spans
  }

  claim are_the_pools(grid, table, pools)
}

proof fn whole_and_level(grid: Grid, table: Table, pools: [Pool]) {
  require every pool in pools { is_whole(grid, table, pool.material, pool.spans) }
  require every pool in pools {
    if pool.is_at_rest { is_level(grid, pool.spans) }
  }

  claim rest_only_when_level(grid, pools)
}
