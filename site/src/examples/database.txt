# A made-up library for databases and reports.

try DatabaseUrl, Sql -> Chart
try ConfigFile, TableName -> Spreadsheet
try Sql -> Email

# Connecting
type Executor  # Anything that can run a query.
type Connection extends Executor  # One open line to the database.
type Transaction extends Executor  # Changes that are kept all together or not at all.
type Pool  # Connections that are kept open to be used again.

ConfigFile.load() -> Settings
Settings.database() -> DatabaseUrl
Settings.mail() -> MailServer
connect(url: DatabaseUrl, timeout?: Duration) -> Connection
new Pool(url: DatabaseUrl)
Pool.acquire() -> Connection  # Waits for a connection to come free.
Connection.begin() -> Transaction
Transaction.commit() -> Receipt
Transaction.roll_back()

# Asking
type Query  # A statement that's ready to run.
type Select extends Query  # A query that's built up a clause at a time.
type Rows  # What a query returned.
type Page extends Rows  # A screenful of a longer answer.

prepare(sql: Sql) -> Query
select_all(table: TableName) -> Select
Select.where(condition: Condition) -> Select
Executor.run(query: Query) -> Rows
Executor.first_page(query: Select) -> Page
Executor.explain(query: Query) -> QueryPlan  # How the database would run it.
Page.next() -> Page

# Reporting
type Attachment  # A file that can go in an email.
type Chart extends Attachment
type Spreadsheet extends Attachment

Rows.columns() -> List<Column>
guess_axes(columns: List<Column>) -> Axes  # Dates go across, and numbers go up.
plot(rows: Rows, axes: Axes) -> Chart
new Workbook()
Workbook.fill(rows: Rows) -> Spreadsheet
MailServer.compose(to: Recipient, attached: Attachment) -> Email
Email.send() -> Receipt
