// Who is calling. Administrators' tokens come from the settings, and agents' keys from the store.
// An administrator's id is like "admin:a:ann", and an agent's is its machine's, such as "a.db".
import codec
import error
import settings
import server/auth
import server/config
import server/http { SignedIn }
import server/saved_state
import server/verbs
import ./idempotency
import ./names { Company }
import ./state { database, State }

pub type AdminTokens { a: config.Tokens, b: config.Tokens }

pub fn admin_tokens() -> AdminTokens {
  (a, b) = (config.tokens_from_env("COMPANY_A_ADMINS"), config.tokens_from_env("COMPANY_B_ADMINS"))
  if a.overlaps(b) {
    fail settings.invalid("COMPANY_B_ADMINS", "can't share a token with COMPANY_A_ADMINS")
  }

  AdminTokens { a, b }
}

fn admin_prefix(company: Company) -> Text { "admin:{company.name}:" }

// Returns none for an agent, and for a change that the service makes by itself.
pub fn company_of_admin(user_id: Str) -> Company? {
  Company.all.first_where(company => user_id.starts_with(admin_prefix(company)))
}

pub fn sign_in(admins: AdminTokens, request: http.SignInRequest) -> auth.SignIn<Text> {
  if auth.verify_token(request.bearer(), admins.a) is some(proof) { return as_admin(:a, proof) }
  if auth.verify_token(request.bearer(), admins.b) is some(proof) { return as_admin(:b, proof) }

  auth.by_hash(request.bearer(), hash => {
    (id, _) = database.state().machines.find(it => it.key, codec.hex(hash)) else return :unknown
    :found(id, 0)
  })
}

fn as_admin(company: Company, proof: auth.Proof) -> auth.SignIn<Text> {
  auth.by_proof_lookup(proof, proved => :found(admin_prefix(company) + proved.subject, 1))
}

pub check Admin { pub readonly caller: SignedIn<Text>, pub readonly company: Company }

pub Admin is verbs.Caller<Text> {
  checks = ["administrator"]

  fn admit(take by: SignedIn<Text>, _given: (), edit _tx: verbs.NoDatabase) -> Admin {
    company = company_of_admin(by.id) else fail error.forbidden("This is for administrators.")
    Admin { caller: by, company }
  }
}

// Its `caller` is private, so a handler can only write for it through `Agent.write`.
pub check Agent { caller: SignedIn<Text> }

pub Agent is verbs.Caller<Text> {
  checks = ["agent"]

  fn admit(take by: SignedIn<Text>, _given: (), edit _tx: verbs.NoDatabase) -> Agent {
    if company_of_admin(by.id) is not none { fail error.forbidden("This is for agents.") }
    Agent { caller: by }
  }
}

pub fn Agent.machine_id(self) -> Str { @caller.id }

// This is `database.write`, for a machine that may have been given a retired one's id.
pub inline fn Agent.write(
  self,
  request: http.Request,
  change: saved_state.Edit<State, http.Response>,
) -> http.Response {
  idempotency.drop_inherited_keys(@caller)
  database.write(request, @caller, change)
}
