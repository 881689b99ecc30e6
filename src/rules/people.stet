// Who may change the settings, and what the app keeps about people.
part of state

fn keep_people_rules(before: State, after: State, edit tx: Tx) {
  kept_settings = tx.keeps_rule(
    "only an admin can change the settings",
    is_admin(tx) or settings_are_unchanged(before, after),
  )
  proved require kept_settings

  kept_names = tx.keeps_rule(
    "only an admin can set someone else's name",
    is_admin(tx) or sets_only_own_name(before, after, tx.user_id),
  )
  proved require kept_names

  kept_disabling = tx.keeps_rule(
    "only an admin can disable or enable someone",
    is_admin(tx) or nobody_is_disabled_or_enabled(before, after),
  )
  proved require kept_disabling
}

fn settings_are_unchanged(before: State, after: State) -> Bool {
  after.minimum == before.minimum and after.time_zone == before.time_zone
}

fn sets_only_own_name(before: State, after: State, user_id: Str) -> Bool {
  after.names.all_changes(before.names, (id, _, _) => id == user_id)
}

fn nobody_is_disabled_or_enabled(before: State, after: State) -> Bool {
  after.disabled_since.all_changes(before.disabled_since, (_, _, _) => false)
}
