// Saves as the package has written them. There have been four formats, and all of them have to go
// on loading, from JSON and from bytes:
//
// 1. The first has `submitted`, `waiting` and `canceled`.
// 2. The second adds the `released` count.
// 3. The third adds each action's `attempts`, and the `started` count.
// 4. The fourth, which is written today, adds objection numbers and the `checksum`.
//
// Never edit a save here, and add more when the format changes. Each is named for its format and
// for the queue in save_formats.tests that it was written from.

pub data Pinned { json: Text, hex: Text }

// Format 1.

pub const busy_v1 = Pinned {
  json: `{"submitted":4,"waiting":[`
    + `{"id":3,"draft":{"payload":"purge","subjects":["trash"],"relies_on":[4]},"revision":2,`
    + `"delay":3600,"approvers":["ann"],"period_ends":"1970-01-01T01:00:01.000Z","objections":{},`
    + `"approvals":["ann"],"approved_at":"1970-01-01T00:00:02.000Z"},`
    + `{"id":4,"draft":{"payload":"backup","subjects":[],"relies_on":[1]},"revision":1,`
    + `"delay":1.5,"approvers":[],"period_ends":"1970-01-01T00:00:01.500Z",`
    + `"objections":{"bo":"wrong disk"},"approvals":[]}`
    + `],"canceled":[2]}`,
  hex: "83742572e8f6fa4102a209a001fa3004579e5dd85df9b28eb909bfa3e71a80841e83d02caa440d4c61457472"
    + "61736845707572676541046143616e6e1b40e6a2d60360021b00a493d66143616e6ee083d02caa440d4c6046"
    + "6261636b75704101601a60e316046242626f4a77726f6e67206469736b011a60e3166004",
}

pub const held_backup_v1 = Pinned {
  json: `{"submitted":4,"waiting":[`
    + `{"id":1,"draft":{"payload":"backup","subjects":[],"relies_on":[]},"revision":1,"delay":10,`
    + `"approvers":[],"period_ends":"1970-01-01T00:00:10.000Z","objections":{"bo":"wrong disk"},`
    + `"approvals":[]},`
    + `{"id":2,"draft":{"payload":"purge","subjects":[],"relies_on":[1]},"revision":1,"delay":10,`
    + `"approvers":[],"period_ends":"1970-01-01T00:00:10.000Z","objections":{},"approvals":[]}`
    + `],"canceled":[3]}`,
  hex: "83742572e8f6fa4103a209a001fa3004579e5dd85df9b28eb909bfa3e7e083d02caa440d4c60466261636b75"
    + "7040601a809698016242626f4a77726f6e67206469736b011a80969860e083d02caa440d4c60457075726765"
    + "4101601a8096980260011a8096986004",
}

// Format 2.

pub const busy_v2 = Pinned {
  json: `{"submitted":4,"waiting":[`
    + `{"id":3,"draft":{"payload":"purge","subjects":["trash"],"relies_on":[4]},"revision":2,`
    + `"delay":3600,"approvers":["ann"],"period_ends":"1970-01-01T01:00:01.000Z","objections":{},`
    + `"approvals":["ann"],"approved_at":"1970-01-01T00:00:02.000Z"},`
    + `{"id":4,"draft":{"payload":"backup","subjects":[],"relies_on":[1]},"revision":1,`
    + `"delay":1.5,"approvers":[],"period_ends":"1970-01-01T00:00:01.500Z",`
    + `"objections":{"bo":"wrong disk"},"approvals":[]}`
    + `],"canceled":[2],"released":1}`,
  hex: "847425fab272e8f6fa410201a209a001fa3004579e5dd85df9b28eb909bfa3e71a80841e83d02caa440d4c61"
    + "45747261736845707572676541046143616e6e1b40e6a2d60360021b00a493d66143616e6ee083d02caa440d"
    + "4c60466261636b75704101601a60e316046242626f4a77726f6e67206469736b011a60e3166004",
}

pub const held_backup_v2 = Pinned {
  json: `{"submitted":4,"waiting":[`
    + `{"id":1,"draft":{"payload":"backup","subjects":[],"relies_on":[]},"revision":1,"delay":10,`
    + `"approvers":[],"period_ends":"1970-01-01T00:00:10.000Z","objections":{"bo":"wrong disk"},`
    + `"approvals":[]},`
    + `{"id":2,"draft":{"payload":"purge","subjects":[],"relies_on":[1]},"revision":1,"delay":10,`
    + `"approvers":[],"period_ends":"1970-01-01T00:00:10.000Z","objections":{},"approvals":[]}`
    + `],"canceled":[3],"released":1}`,
  hex: "847425fab272e8f6fa410301a209a001fa3004579e5dd85df9b28eb909bfa3e7e083d02caa440d4c60466261"
    + "636b757040601a809698016242626f4a77726f6e67206469736b011a80969860e083d02caa440d4c60457075"
    + "7267654101601a8096980260011a8096986004",
}

// Format 3. JSON leaves out the new fields until an action has been started, and bytes don't.

pub const busy_v3 = Pinned {
  json: `{"submitted":4,"waiting":[`
    + `{"id":3,"draft":{"payload":"purge","subjects":["trash"],"relies_on":[4]},"revision":2,`
    + `"delay":3600,"approvers":["ann"],"period_ends":"1970-01-01T01:00:01.000Z","objections":{},`
    + `"approvals":["ann"],"approved_at":"1970-01-01T00:00:02.000Z"},`
    + `{"id":4,"draft":{"payload":"backup","subjects":[],"relies_on":[1]},"revision":1,`
    + `"delay":1.5,"approvers":[],"period_ends":"1970-01-01T00:00:01.500Z",`
    + `"objections":{"bo":"wrong disk"},"approvals":[]}`
    + `],"canceled":[2],"released":1}`,
  hex: "857425fab2c7db72e8f6fa41020100a20aa001731bfa3004579e5dd85df9b28eb909bfa3e71a80841ee083d0"
    + "2caa440d4c6145747261736845707572676541046143616e6e1b40e6a2d60360021b00a493d66143616e6ee0"
    + "e083d02caa440d4c60466261636b75704101601a60e316046242626f4a77726f6e67206469736b011a60e316"
    + "6004",
}

pub const held_payment_v3 = Pinned {
  json: `{"submitted":4,"waiting":[`
    + `{"id":2,"draft":{"payload":"backup","subjects":[],"relies_on":[]},"revision":1,`
    + `"delay":3600,"approvers":[],"period_ends":"1970-01-01T01:00:00.000Z","objections":{},`
    + `"approvals":[]},`
    + `{"id":3,"draft":{"payload":"purge","subjects":[],"relies_on":[2]},"revision":1,"delay":0,`
    + `"approvers":[],"period_ends":"1970-01-01T00:00:00.000Z","objections":{},"approvals":[]},`
    + `{"id":4,"draft":{"payload":"pay","subjects":[],"relies_on":[]},"revision":1,"delay":0,`
    + `"approvers":[],"period_ends":"1970-01-01T00:00:00.000Z","objections":{"bo":"wait"},`
    + `"approvals":[]}`
    + `],"canceled":[],"released":1}`,
  hex: "857425fab2c7db72e8f6fa400100a30aa001731bfa3004579e5dd85df9b28eb909bfa3e7e0e083d02caa440d"
    + "4c60466261636b757040601b00a493d60260011b00a493d660e0e083d02caa440d4c60457075726765410260"
    + "000360010060e0e083d02caa440d4c6043706179406000046242626f447761697401006004",
}

pub const mid_work_v3 = Pinned {
  json: `{"submitted":4,"waiting":[`
    + `{"id":1,"draft":{"payload":"backup","subjects":[],"relies_on":[]},"revision":1,"delay":0,`
    + `"approvers":[],"period_ends":"1970-01-01T00:00:00.000Z","objections":{},"approvals":[],`
    + `"attempts":{"count":1,"latest_began":"1970-01-01T00:00:00.000Z","state":"running"}},`
    + `{"id":2,"draft":{"payload":"send","subjects":[],"relies_on":[]},"revision":1,"delay":0,`
    + `"approvers":[],"period_ends":"1970-01-01T00:00:00.000Z","objections":{},"approvals":[],`
    + `"attempts":{"count":1,"latest_began":"1970-01-01T00:00:00.000Z","latest_failure":"busy",`
    + `"state":{"paused":"1970-01-01T00:01:01.000Z"}}},`
    + `{"id":3,"draft":{"payload":"post","subjects":[],"relies_on":[]},"revision":1,"delay":0,`
    + `"approvers":[],"period_ends":"1970-01-01T00:00:00.000Z","objections":{},"approvals":[],`
    + `"attempts":{"count":1,"latest_began":"1970-01-01T00:00:00.000Z","latest_failure":"gone",`
    + `"state":"stalled"}},`
    + `{"id":4,"draft":{"payload":"purge","subjects":[],"relies_on":[1]},"revision":1,"delay":0,`
    + `"approvers":[],"period_ends":"1970-01-01T00:00:00.000Z","objections":{},"approvals":[]}`
    + `],"canceled":[],"released":0,"started":3}`,
  hex: "857425fab2c7db72e8f6fa400003a40aa001731bfa3004579e5dd85df9b28eb909bfa3e7e084c74ac2716fb4"
    + "45e4c032a300e00183d02caa440d4c60466261636b75704060000160010060e084c74ac2716fb445e4c1d29d"
    + "1b40c9a2030044627573790183d02caa440d4c604473656e644060000260010060e084c74ac2716fb445e4c0"
    + "b33e0044676f6e650183d02caa440d4c6044706f73744060000360010060e0e083d02caa440d4c6045707572"
    + "676541016000046001006004",
}

// Format 4.

pub const busy_v4 = Pinned {
  json: `{"submitted":4,"waiting":[`
    + `{"id":3,"draft":{"payload":"purge","subjects":["trash"],"relies_on":[4]},"revision":2,`
    + `"delay":3600,"approvers":["ann"],"period_ends":"1970-01-01T01:00:01.000Z","objections":{},`
    + `"approvals":["ann"],"approved_at":"1970-01-01T00:00:02.000Z"},`
    + `{"id":4,"draft":{"payload":"backup","subjects":[],"relies_on":[1]},"revision":1,`
    + `"delay":1.5,"approvers":[],"period_ends":"1970-01-01T00:00:01.500Z",`
    + `"objections":{"bo":"wrong disk"},"approvals":[],"objection_count":1,`
    + `"objection_numbers":{"bo":1}}`
    + `],"canceled":[2],"released":1,"checksum":131042121021290}`,
  hex: "86742587abfab2c7db72e8f6fa41021d6af7129f2e770100a20ca001731bfa3004579e5dd85df9b2dab78eb9"
    + "09bfb9e0a3e71a80841ee083d02caa440d4c6145747261736845707572676541046143616e6e1b40e6a2d603"
    + "6060021b00a493d6006143616e6ee0e083d02caa440d4c60466261636b75704101601a60e316046242626f4a"
    + "77726f6e67206469736b6242626f01011a60e316016004",
}

pub const mid_work_v4 = Pinned {
  json: `{"submitted":4,"waiting":[`
    + `{"id":1,"draft":{"payload":"backup","subjects":[],"relies_on":[]},"revision":1,"delay":0,`
    + `"approvers":[],"period_ends":"1970-01-01T00:00:00.000Z","objections":{},"approvals":[],`
    + `"attempts":{"count":1,"latest_began":"1970-01-01T00:00:00.000Z","state":"running"}},`
    + `{"id":2,"draft":{"payload":"send","subjects":[],"relies_on":[]},"revision":1,"delay":0,`
    + `"approvers":[],"period_ends":"1970-01-01T00:00:00.000Z","objections":{},"approvals":[],`
    + `"attempts":{"count":1,"latest_began":"1970-01-01T00:00:00.000Z","latest_failure":"busy",`
    + `"state":{"paused":"1970-01-01T00:01:01.000Z"}}},`
    + `{"id":3,"draft":{"payload":"post","subjects":[],"relies_on":[]},"revision":1,"delay":0,`
    + `"approvers":[],"period_ends":"1970-01-01T00:00:00.000Z","objections":{},"approvals":[],`
    + `"attempts":{"count":1,"latest_began":"1970-01-01T00:00:00.000Z","latest_failure":"gone",`
    + `"state":"stalled"}},`
    + `{"id":4,"draft":{"payload":"purge","subjects":[],"relies_on":[1]},"revision":1,"delay":0,`
    + `"approvers":[],"period_ends":"1970-01-01T00:00:00.000Z","objections":{},"approvals":[]}`
    + `],"canceled":[],"released":0,"started":3,"checksum":1063932076460794}`,
  hex: "86742587abfab2c7db72e8f6fa401efa8a7bfda3c7030003a40ca001731bfa3004579e5dd85df9b2dab78eb9"
    + "09bfb9e0a3e7e084c74ac2716fb445e4c032a300e00183d02caa440d4c60466261636b757040600001606001"
    + "000060e084c74ac2716fb445e4c1d29d1b40c9a2030044627573790183d02caa440d4c604473656e64406000"
    + "02606001000060e084c74ac2716fb445e4c0b33e0044676f6e650183d02caa440d4c6044706f737440600003"
    + "606001000060e0e083d02caa440d4c60457075726765410160000460600100006004",
}
