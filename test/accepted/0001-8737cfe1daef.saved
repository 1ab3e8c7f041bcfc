// `stet accept` wrote this. Don't edit it (stet doc SCHEMAS).
stet 55
program src/main.stet

type ./from_deps/local_grace/grace.Saved<text> in bytes by std/format.Coded<std/bytes.Format<std/bytes.Anywhere>>
  sum -	b3dce072965120ebe2948395168770f1 read
  step 1 b37e2b39	-	5260dd131d07b1d5	new

type ./from_deps/local_grace/grace.Saved<text> in json by std/format.Coded<std/jsonwalk.Format>
  sum -	b3dce072965120ebe2948395168770f1 read
  step 1 b37e2b39	-	5260dd131d07b1d5	new

type ./src/main.State in bytes by std/format.Coded<std/bytes.Format<std/bytes.Anywhere>>
  sum -	3aa85b706c6592adc56dada813fc2bb9 read
  step 1 b37e2b39	-	9e14eef61349c1f4	new

type ./src/main.State in json by std/format.Coded<std/jsonwalk.Format>
  sum -	3aa85b706c6592adc56dada813fc2bb9 read
  step 1 b37e2b39	-	9e14eef61349c1f4	new

copy from_deps/local_grace/action.stet	import
  import bytes { Bytes }
  import json { Json }
  import time
  import ./attempts { Attempts }

copy from_deps/local_grace/action.stet	Id
  pub type Id = distinct Int

copy from_deps/local_grace/action.stet	Party
  pub type Party = Text

copy from_deps/local_grace/action.stet	Subject
  pub type Subject = Text

copy from_deps/local_grace/action.stet	Draft
  pub data Draft<T: Owned> { payload: T, subjects: List<Subject> = [], relies_on: List<Id> = [] }

copy from_deps/local_grace/action.stet	WrittenDraft
  pub data WrittenDraft<T: Owned> { payload: T, subjects: List<Subject>, relies_on: List<Id> }

copy from_deps/local_grace/action.stet	Draft is StandIn
  pub Draft<T: Copy + Owned> is StandIn {
    is_lossless = true

    fn stand_in(self) -> WrittenDraft<T> {
      WrittenDraft { payload: @payload, subjects: @subjects, relies_on: @relies_on }
    }

    fn from_stand_in(take written: WrittenDraft<T>) -> Draft<T>? {
      WrittenDraft { payload, subjects, relies_on } = take written
      Draft { payload, subjects, relies_on }
    }
  }

copy from_deps/local_grace/action.stet	Action
  pub type Action<T: Owned> {
    pub readonly id: Id,
    pub readonly draft: Draft<T>,
    pub readonly revision: Size,
    pub readonly delay: time.Seconds,
    pub readonly approvers: Set<Party>,
    pub readonly period_ends: Moment,
    pub readonly objections: Map<Party, Text>,
    pub readonly approvals: Set<Party>,
    pub readonly approved_at: Moment?,
    pub readonly attempts: Attempts?,
  }
    claim @delay >= 0s
    claim every party in @approvals { @approvers.has(party) }
    claim (@approved_at is not none) == @is_approved()

copy from_deps/local_grace/action.stet	Action is Json
  pub Action<T: Json + Copy + Owned> is Json

copy from_deps/local_grace/action.stet	Action is Bytes
  pub Action<T: Bytes<For> + Copy + Owned> is Bytes

copy from_deps/local_grace/action.stet	Action.is_approved
  pub spec fn Action.is_approved(self) -> Bool {
    @approvers.size > 0 and every party in @approvers { @approvals.has(party) }
  }

copy from_deps/local_grace/attempts.stet	import
  import bytes { Bytes }
  import json { Json }

copy from_deps/local_grace/attempts.stet	AttemptState
  pub type AttemptState = running | stalled | paused(until: Moment) | resumed

copy from_deps/local_grace/attempts.stet	Attempts
  pub type Attempts {
    pub readonly count: Size,
    pub readonly latest_began: Moment,
    pub readonly latest_failure: Text?,
    pub readonly state: AttemptState,
  }
    claim @count >= 1
    claim (@latest_failure is none) == (@count == 1 and @state is :running)

copy from_deps/local_grace/attempts.stet	Attempts is Json, Bytes
  pub Attempts is Json, Bytes

copy from_deps/local_grace/grace.stet	import
  import ./action as actions
  import bytes { Bytes }
  import json { Json }

copy from_deps/local_grace/grace.stet	Id
  pub type Id = actions.Id

copy from_deps/local_grace/grace.stet	Action
  pub type Action<T: Owned> = actions.Action<T>

copy from_deps/local_grace/grace.stet	Saved
  pub data Saved<T: Owned> {
    submitted: Size,
    waiting: List<Action<T>>,
    canceled: List<Id>,
    released: Int? = none,
    started: Int = 0,
  }

copy from_deps/local_grace/grace.stet	Saved is Json
  pub Saved<T: Json + Copy + Owned> is Json { omits_defaults = true }

copy from_deps/local_grace/grace.stet	Saved is Bytes
  pub Saved<T: Bytes<For> + Copy + Owned> is Bytes

copy src/main.stet	import
  import ../from_deps/local_grace/grace { Saved }
  import bytes { Bytes }
  import json { Json }

copy src/main.stet	State
  data State is Json, Bytes { queue: Saved<Text> }
