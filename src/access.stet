// Who may do what. Designers and producers send a bearer token, which the operator lists in
// DESIGNER_TOKENS or PRODUCER_TOKENS. A producer may do all that a designer may.
import server/auth
import server/config
import server/http
import server/verbs

pub const designer_role = 1
pub const producer_role = 2

pub type Designer = verbs.HasRole<Text, designer_role>
pub type Producer = verbs.HasRole<Text, producer_role>

pub type Team { designers: config.Tokens, producers: config.Tokens }

pub fn Team.from_settings() -> Team {
  Team {
    designers: config.tokens_from_env("DESIGNER_TOKENS"),
    producers: config.tokens_from_env("PRODUCER_TOKENS"),
  }
}

pub fn Team.sign_in(self, request: http.SignInRequest) -> auth.SignIn<Text> {
  if auth.verify_token(request.bearer(), @producers) is some(proof) {
    return auth.by_proof(proof, producer_role)
  }

  auth.by_proof(auth.verify_token(request.bearer(), @designers), designer_role)
}
