// A student's teams, work and feedback, from every project.
import json { Json }
import sql { Row }
import server/db { Page, Tx }
import server/http
import server/verbs { Verbs }
import ./access
import ./callers { Bearer, Portfolio }
import ./ids { CritiqueId, FeedbackId, PersonId, ProjectId, TeamId, WorkId }
import ./inputs { Paging }
import ./works { Work }

pub fn add_routes(edit router: http.Router<Bearer>) {
  router.query("GET /students/:id/portfolio", show_portfolio)

  // These continue a portfolio's lists, from their `next`.
  router.query("GET /students/:id/works", (portfolio: Portfolio, edit tx: Tx, paging: Paging) => {
    page_of_works(portfolio, edit tx, paging.page())
  })

  router.query(
    "GET /students/:id/feedback",
    (portfolio: Portfolio, edit tx: Tx, paging: Paging) => {
      page_of_feedback(portfolio, edit tx, paging.page())
    },
  )
}

// `left_at` is none for a team that the student is still on.
data Membership is Row { project_id: ProjectId, team_id: TeamId, team_name: Text, left_at: Moment? }
Membership is Json { writes_null = true }

data Feedback is Json, Row {
  id: FeedbackId,
  writer_id: PersonId,
  text: Text,
  given_at: Moment,
  work_id: WorkId?,
  critique_id: CritiqueId?,
  team_id: TeamId?,
}

data PortfolioView is Json {
  student_id: PersonId,
  teams: List<Membership>,
  works: Page<Work>,
  feedback: Page<Feedback>,
}

fn show_portfolio(portfolio: Portfolio, edit tx: Tx) -> PortfolioView {
  student_id = portfolio.student_id
  teams = tx.all<Membership>("""
    select team.project_id, team.id as team_id, team.name as team_name, stay.left_at
    from (
      select team_id, null::timestamptz as left_at, null::bigint as turn
      from {access.seats()} where student_id = {student_id}
      union all
      select team_id, left_at, id from {access.departures_in(portfolio)}
    ) stay join {access.teams()} on team.id = stay.team_id
    order by team.project_id, stay.turn nulls last
    """)

  first_page = db.PageRequest { limit: inputs.max_page_size }
  PortfolioView {
    student_id,
    teams,
    works: page_of_works(portfolio, edit tx, first_page),
    feedback: page_of_feedback(portfolio, edit tx, first_page),
  }
}

fn page_of_works(portfolio: Portfolio, edit tx: Tx, wanted: db.PageRequest) -> Page<Work> {
  made = works.seen_by(portfolio.owner()).where(
    "id in (select maker.work_id from {access.makers()} where maker.student_id = {portfolio.student_id})"
  )

  tx.page<Work>(made, "id", wanted)
}

fn page_of_feedback(portfolio: Portfolio, edit tx: Tx, wanted: db.PageRequest) -> Page<Feedback> {
  tx.page<Feedback>(access.feedback_in(portfolio), "given_at, id", wanted)
}
