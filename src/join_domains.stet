// Whose addresses can create an account. The setting JOIN_DOMAINS lists the college's mail domains,
// separated by commas. If it has none, any address can.
import calls
import settings { Given }

pub type JoinDomains { names: List<Text> }

pub fn from_settings() -> JoinDomains {
  JoinDomains { names: settings.list("JOIN_DOMAINS") else [] }
}

pub fn admit_anyone() -> Bool { Given<JoinDomains>.get().names.is_empty() }

// Signing up also refuses an address that hides a second destination before its @.
pub fn check(email: Str) {
  if admit_anyone() { return }
  domains = Given<JoinDomains>.get()
  if email.cut('@').1 is some(domain) and domains.names.any(it => it.equals_no_case_ascii(domain)) {
    return
  }

  endings = domains.names.map(name => "@{name}").join(" or ")
  fail calls.invalid("Use an address that ends in {endings}.", field: "email")
}
