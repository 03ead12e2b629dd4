// Why `keep_only` needn't look at the saves that are protected.
part of worker

proof fn protected_saves_stay(saves: [Save], positions: [Size], first_protected: Size) {
  spec older = saves.first_items(first_protected)

  decreases saves.size

  claim identical(
    saves_at(saves, positions, first_protected),
    saves_at(older, positions, first_protected) + saves[older.size..],
  )
  claim names_not_at(saves, positions, first_protected)
    == names_not_at(older, positions, first_protected)

  if saves.size > first_protected {
    protected_saves_stay(saves[..saves.size - 1], positions, first_protected)
  }
}
