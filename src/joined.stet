// A request that's one matter with some others, which may be in any category. Its value is that of
// the measure being compared, such as its wait.
pub data Joined { matter_id: Int, value: Int }

// An array from Postgres can't hold records, so matters.stet sends each as text, such as "17:3600".
pub Joined is Shown {
  fn text(self) -> Text { "{@matter_id}:{@value}" }
}

pub Joined is FromText {
  fn read(text: Str) -> Joined? {
    (matter_id, value) = text.cut(':')
    Joined { matter_id: try matter_id.to_int(), value: try value?.to_int() }
  }
}
