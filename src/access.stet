// Who may call. The file of tokens gives each caller a name and one of these roles.
import server/verbs

// A host only checks in, under the name that its token has.
pub const host_role = 0

const developer_role = 1
pub const operator_role = 2

// Declares applications, and may read everything.
pub type Developer = verbs.HasRole<Text, developer_role>

// Also registers, drains and removes hosts.
pub type Operator = verbs.HasRole<Text, operator_role>
