// Whose addresses can create an account. The setting JOIN_DOMAINS lists the college's mail domains,
// separated by commas. If it has none, any address can.
import calls
import settings { Given }

pub type JoinDomains { names: List<Text> }

pub fn from_settings() -> JoinDomains {
  JoinDomains { names: settings.list("JOIN_DOMAINS") else [] }
}

pub fn admit_anyone() -> Bool { Given<JoinDomains>.get().names.is_empty() }

// Signing up also refuses an address that hides a second destination before its @.
pub fn check(email: Str) {
  if admit_anyone() { return }
  domains = Given<JoinDomains>.get()
  domain = email.cut('@').1 else ""
  if not domains.names.any(it => it.equals_no_case_ascii(domain)) {
    endings = domains.names.map(name => "@{name}").join(" or ")
    fail calls.invalid("Use an address that ends in {endings}.", field: "email")
  }

  // Mail to ann+2 usually reaches Ann, who could use it to get round a no or the daily limit.
  if email.has('+') {
    fail calls.invalid(
      "Use your address without a +, since each student can only have one account.",
      field: "email",
    )
  }
}
