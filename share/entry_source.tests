import ./classics { copycat, hawk }

// Whether an entry of Copycat is up to date, and whether its table is kept.
fn answers(source: Strategy?) -> (Bool, Bool) {
  (is_up_to_date(copycat, source), is_table_kept(copycat, source))
}

expect answers(copycat) == (true, true)
expect answers(Strategy { ..copycat, name: "Mirror" }) == (false, true)
expect answers(Strategy { ..copycat, rows: hawk.rows }) == (false, false)
expect answers(none) == (false, false)
