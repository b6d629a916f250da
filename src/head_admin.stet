// The admin whom ADMIN_NAME names, who alone may shut out another admin.
import settings
import server/http { Staff }
import server/members { Permission }
import server/members_sql
import ./access { Role }

// The account that had that name when the server started. One that's given it later doesn't count.
pub data HeadAdmin { id: Text? }

pub fn from_settings() -> HeadAdmin {
  name = settings.text("ADMIN_NAME") else return HeadAdmin { id: none }
  HeadAdmin { id: members_sql.by_name("{name}")?.id }
}

// What lets this member of staff disable, enable or reset an account. The library's own permission
// only covers those of a lower rank. ADMIN_NAME may name someone who isn't an admin.
pub fn permission(staff: Staff<Text>, account_id: Str) -> Permission {
  is_head_admin = settings.Given<HeadAdmin>.get().id == staff.id and staff.role == Int(Role.admin)
  if is_head_admin and account_id != staff.id { return members.allowed_by_app() }
  members.as_staff(staff)
}
