// Returns the best combination that makes every task safe, even if no search would be needed.
pub fn best_safe_modes(set: TaskSet) -> List<List<Mode>>? {
  search(Plan.all_sleeping(set), too_many: 1)?.modes
}
