// Each account has one role, which is saved as its rank (`user.role`). An export that takes `Staff`
// in place of `User` refuses anyone whose rank is below a coordinator's.
import calls

// Whoever joins by themselves is a buyer. The gaps are for roles that are added later, since a
// saved rank can't change its meaning.
pub table Role | rank: Int | label: Str {
  buyer        | 0         | "Buyer"
  weaver       | 2         | "Weaver"
  coordinator  | 4         | "Coordinator"
  admin        | 6         | "Admin"
}

pub fn with_rank(rank: Int) -> Role {
  if rank >= Role.admin.rank { return :admin }
  if rank >= Role.coordinator.rank { return :coordinator }
  if rank >= Role.weaver.rank { :weaver } else { :buyer }
}

// The roles that someone of this rank may give to others.
pub fn given_by(rank: Int) -> List<Role> {
  match with_rank(rank) {
    :admin => Role.all
    :coordinator => [:buyer, :weaver]
    :buyer | :weaver => []
  }
}

pub fn check_may_give(rank: Int, role: Role) {
  if not given_by(rank).has(role) {
    fail calls.forbidden("Only an admin can appoint a coordinator or an admin.")
  }
}

claim every role: Role { with_rank(role.rank) == role }
