// Why a run stops early.
import io

pub type Failure =
  | bad_input(Text)
  | refused_input(Path, io.Error)  // package.stet's limits don't let the plan or the log be read.
  | write_failed(Text)
