// Why a run stops early. Each case holds what to tell the user.
pub type Failure = bad_input(Text) | write_failed(Text)
