# Which features come with which plan.
Free: Boards, Comments, Mobile app, Community forum

Starter: Boards, Comments, Mobile app, Community forum
  Timeline, Custom fields, "Import, export", Email support

Business: Boards, Comments, Mobile app, Community forum
  Timeline, Custom fields, "Import, export", Email support
  Automations, Dashboards, Guest access, Single sign-on, Time tracking, Invoicing

Education: Boards, Comments, Mobile app, Community forum
  Timeline, Guest access, Single sign-on, Gradebook, Class rosters

Agency: Boards, Comments, Time tracking, Invoicing, Guest access, Client portal, White label

Compliance pack: Single sign-on, Audit log, Data residency, Retention rules

: AI summaries (coming soon)
