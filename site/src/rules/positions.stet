// A device or a checklist is known by its position in the register's list, so this gives their ids.
pub fn positions_in<T>(items: [T]) -> List<Int> { List.filled_by(items.size, at => at) }
