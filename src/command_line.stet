// The commands and their options. The comments on them are the text of --help.
import cli
import ./bumps
import ./versions { StageName }

// Translates release versions into the stamps that installers and stores accept.
pub type Command =
  | explain(version: Text, ExplainOptions)  // show a version's parts
  // print the next version, where STEP is major, minor, patch, pre or final
  | bump(step: bumps.Step, version: Text, BumpOptions)
  | translate(version: Text, TargetOptions)           // print a version's stamps
  | decode(target: Text, stamp: Text, DecodeOptions)  // print the versions that have a stamp
  // print a new version's stamps, if they keep their order against a history
  | approve(version: Text, history: cli.FileOrDash, ApproveOptions)
  // approve a new version, and add its stamps to the history
  | record(version: Text, history: cli.FileOrDash, ApproveOptions)
  // add today's stamps to each line of a history that lacks them
  | freeze(history: cli.FileOrDash, FreezeOptions)
  // report a history's collisions and reversed pairs, and the room left in each field
  | audit(history: cli.FileOrDash, TargetOptions)

pub data ExplainOptions {
  targets: cli.File?,  // also show how each of these targets stamps it
}

pub data TargetOptions {
  targets: cli.File,  // the file of templates
  only: Text?,        // use just this target
}

pub data ApproveOptions {
  targets: cli.File,  // the file of templates
  only: Text?,        // use just this target
  first: Bool,        // this is the first release, so the history has to be empty
}

pub data FreezeOptions {
  targets: cli.File,  // the file of templates
  only: Text?,        // use just this target
  unshipped: Bool,    // add NAME=- instead, as for a new target that they never shipped to
} where only is not none or not unshipped, "--unshipped needs --only, to name the target"

pub data DecodeOptions {
  targets: cli.File,         // the file of templates
  history: cli.FileOrDash?,  // print just the releases in it that shipped with the stamp
}

pub data BumpOptions {
  stage: StageName?,  // make it a prerelease in this stage
}

pub Command is cli.Cli
ExplainOptions is cli.Cli { targets as "-t --targets FILE" }
TargetOptions is cli.Cli { targets as "-t --targets FILE", only as "--only NAME" }
ApproveOptions is cli.Cli { targets as "-t --targets FILE", only as "--only NAME" }
FreezeOptions is cli.Cli { targets as "-t --targets FILE", only as "--only NAME" }
DecodeOptions is cli.Cli { targets as "-t --targets FILE", history as "--history FILE" }
BumpOptions is cli.Cli { stage as "--stage NAME" }
