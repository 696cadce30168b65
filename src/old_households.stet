// Mending the households that an earlier release saved, as the server starts.
import server/rules
import ./access
import ./state { database }

// The first releases didn't save the name that someone left with, so their present one stands in.
pub fn save_missing_parting_names() {
  database.change(rules.no_caller(), (db, _) => {
    for key in access.unknown_diarists(db) { db.parting_names.put(key, db.present_name(key.1)) }
  })
}
