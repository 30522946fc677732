// Adding an admin as the server starts.
import logging
import settings
import server/members
import ./access
import ./state { database }

// Adds the admin that the settings name, unless that could bring back one who was removed.
pub fn add_admin() {
  accounts = database.members().list().items

  // server/members never adds a name twice, but only matches ASCII's spellings, and its record of
  // them can't be read. Before the first account, nobody can have been removed.
  if not accounts.is_empty() and settings.text("ADMIN_NAME") is some(name) and not name.is_ascii() {
    return logging.warn(
      "ADMIN_NAME adds nobody, because it isn't ASCII, and so may be another spelling of a removed admin's name. To add an admin, give a new name in ASCII"
    )
  }

  // A new admin outranks everyone who's already here, and so may remove any earlier admin.
  highest = accounts.map(member => member.role).max() else 0
  rank = max(highest + 1, access.admin_rank)
  members.add_admin_from_env("ADMIN_NAME", "ADMIN_PASSWORD", database, rank)
}
