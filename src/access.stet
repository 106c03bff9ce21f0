// Who may do what. The station and headquarters have different jobs, and neither outranks the
// other.
import error
import settings
import server/auth
import server/config
import server/http { SignedIn }
import server/verbs

pub const station_role = 1
pub const headquarters_role = 2

pub type Tokens { station: config.Tokens, headquarters: config.Tokens }

pub fn Tokens.from_settings() -> Tokens {
  station = config.tokens_from_env("STATION_TOKENS")
  headquarters = config.tokens_from_env("HEADQUARTERS_TOKENS")
  if station.overlaps(headquarters) {
    fail settings.invalid("HEADQUARTERS_TOKENS", "it overlaps with STATION_TOKENS")
  }

  Tokens { station, headquarters }
}

pub fn Tokens.sign_in(self, request: http.SignInRequest) -> auth.SignIn<Text> {
  // A caller's role is that of a list which has their token.
  claim if result is :known(known) {
    (known.role == station_role and was_found_in(@station))
      or (known.role == headquarters_role and was_found_in(@headquarters))
  }

  if auth.verify_token(request.bearer(), @station) is some(proof) {
    return auth.by_proof(proof, station_role)
  }

  auth.by_proof(auth.verify_token(request.bearer(), @headquarters), headquarters_role)
}

spec fn was_found_in(tokens: config.Tokens) -> Bool {
  any auth.verify_token(_, listed) returned some(_) { identical(listed, tokens) }
}

// The electrician's client, at the station.
pub check Electrician { pub user: SignedIn<Text> }

pub Electrician is verbs.Caller<Text> {
  checks = ["station"]

  fn admit(take by: SignedIn<Text>, _given: (), edit _tx: verbs.NoDatabase) -> Electrician {
    claim succeeds == (old by.role == station_role)

    if by.role != station_role { fail error.forbidden("only the station may do this") }
    Electrician { user: by }
  }
}

// An engineer at headquarters.
pub check Engineer { pub user: SignedIn<Text> }

pub Engineer is verbs.Caller<Text> {
  checks = ["headquarters"]

  fn admit(take by: SignedIn<Text>, _given: (), edit _tx: verbs.NoDatabase) -> Engineer {
    claim succeeds == (old by.role == headquarters_role)

    if by.role != headquarters_role { fail error.forbidden("only headquarters may do this") }
    Engineer { user: by }
  }
}
