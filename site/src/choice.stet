// How a child chooses what to try. This file sees only inborn leanings and the attention that
// earlier tries won, so seats, jobs and rivals can sway a child only through that attention.
import ./roles { Role }

pub const strongest_leaning = 4

pub type Leaning = Int where 0 <= it <= strongest_leaning
pub type Leanings = Map<Role, Leaning>

// One turn that someone took as a child, and the tokens that it won.
pub data Attempt { year: Int, role: Role, tokens: Size }

pub fn leaning(leanings: Leanings, role: Role) -> Leaning { leanings.get(role) else 0 }

// A try that wins two tokens or more is worth repeating, and one that wins fewer puts a child off.
pub fn encouragement(attempts: [Attempt], role: Role) -> Int {
  claim if is_untried(attempts, role) { result == 0 }
  claim if is_ignored(attempts, role) { result < -strongest_leaning }
  claim if is_applauded(attempts, role) { result > strongest_leaning }

  // Each of the last three tries counts for twice its tokens, less 3.
  spec past = tries_of(attempts, role)
  claim result == feeling(past, 1) + feeling(past, 2) + feeling(past, 3)

  // These are the feelings left by the last three tries. Older ones are forgotten.
  var oldest = 0, middle = 0, latest = 0
  for at, attempt in attempts {
    spec so_far = tries_of(attempts[..at], role)

    invariant latest == feeling(so_far, 1)
      and middle == feeling(so_far, 2)
      and oldest == feeling(so_far, 3)

    if attempt.role == role {
      (oldest, middle, latest) = (middle, latest, 2 * attempt.tokens - 3)
    }
  }

  oldest + middle + latest
}

pub fn appeal(leanings: Leanings, attempts: [Attempt], role: Role) -> Int {
  claim result == (leanings.get(role) else 0) + encouragement(attempts, role)

  leaning(leanings, role) + encouragement(attempts, role)
}

// Picks the most appealing of the roles that the family knows. The first of them wins a tie.
pub fn choose(leanings: Leanings, attempts: [Attempt], roles: [Role]) -> Role {
  require not roles.is_empty()
  claim roles.has(result)
  claim every role in roles {
    appeal(leanings, attempts, role) <= appeal(leanings, attempts, result)
  }

  // With no past to go on, a child follows the strongest leaning.
  claim if attempts.is_empty() {
    every role in roles { leaning(leanings, role) <= leaning(leanings, result) }
  }

  // No child is left repeating what's always ignored while there's something new to try.
  claim if roles.any(role => is_untried(attempts, role)) { not is_ignored(attempts, result) }

  // Leanings are mild: none is strong enough to draw a child away from what's always applauded.
  claim if roles.any(role => is_applauded(attempts, role)) { not is_untried(attempts, result) }

  var best = roles[0]
  for role in roles {
    if appeal(leanings, attempts, role) > appeal(leanings, attempts, best) { best = role }
  }

  best
}

spec fn tries_of(attempts: [Attempt], role: Role) -> [Attempt] {
  attempts.filter(attempt => attempt.role == role)
}

// The feeling left by the try that was this many tries ago, if there was one.
spec fn feeling(tries: [Attempt], ago: Int) -> Int {
  if 1 <= ago <= tries.size { 2 * tries[tries.size - ago].tokens - 3 } else { 0 }
}

spec fn is_untried(attempts: [Attempt], role: Role) -> Bool {
  attempts.all(attempt => attempt.role != role)
}

// It has been tried at least twice, and has never won a token.
spec fn is_ignored(attempts: [Attempt], role: Role) -> Bool {
  attempts.count(attempt => attempt.role == role) >= 2
    and attempts.all(attempt => attempt.role != role or attempt.tokens == 0)
}

// It has been tried, and has won at least four tokens each time.
spec fn is_applauded(attempts: [Attempt], role: Role) -> Bool {
  not is_untried(attempts, role)
    and attempts.all(attempt => attempt.role != role or attempt.tokens >= 4)
}
