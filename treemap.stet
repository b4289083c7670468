// A treemap that stays recognizable while its weights change and its items come and go.

pub module
