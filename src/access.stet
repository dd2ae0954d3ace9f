// Who may see and do what. Queries and mutations ask here, and don't test the user themselves.
import ./roles { Role }

// What a role allows, beyond ordering a sari. The page draws its links and buttons from these.
pub type Ability = see_board | weave | manage

table can(role: Role, ability: Ability) -> Bool {
  :weaver                | :see_board or :weave  => true
  :coordinator or :admin | :see_board or :manage => true
  _                      | _                     => false
}

pub fn abilities(role: Role) -> List<Ability> { Ability.all.filter(ability => can(role, ability)) }
