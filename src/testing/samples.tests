// The logs that several of the command's topics are tested on.
import ./logs { header, rows_of }

pub const small_log = """
  date,ticket,event,stage
  2026-03-02,A,created,Backlog
  2026-03-02,B,created,Backlog
  2026-03-03,A,moved,Doing
  2026-03-05,A,moved,Done
  2026-03-05,B,canceled,
  2026-03-06,A,reopened,Doing
  """

pub const small_table = """
  date,Backlog,Doing,Done
  2026-03-02,2,0,0
  2026-03-03,1,1,0
  2026-03-04,1,1,0
  2026-03-05,0,0,1
  2026-03-06,0,1,0

  """

// This team gains two tickets every week, and has seven open on 2026-03-16.
pub fn steady_log() -> Text {
  header
    + rows_of("2026-03-02", 1, 11, "created,Backlog")
    + rows_of("2026-03-05", 12, 12, "created,Backlog")
    + rows_of("2026-03-09", 1, 3, "moved,Done")
    + rows_of("2026-03-12", 13, 13, "created,Backlog")
    + rows_of("2026-03-16", 4, 6, "moved,Done")
    + rows_of("2026-03-16", 7, 8, "moved,Doing")
}

// This one finishes just as much as arrives.
pub fn stalled_log() -> Text {
  header
    + rows_of("2026-03-02", 1, 4, "created,Backlog")
    + rows_of("2026-03-05", 5, 6, "created,Backlog")
    + "2026-03-09,T1,moved,Done\n2026-03-16,T2,moved,Done\n2026-03-16,T3,moved,Doing\n"
}

// This team gains four tickets in one week and loses two in the next, and has ten open.
pub fn bumpy_log() -> Text {
  header
    + rows_of("2026-03-02", 1, 12, "created,Backlog")
    + rows_of("2026-03-09", 1, 4, "moved,Done")
    + rows_of("2026-03-12", 13, 15, "created,Backlog")
    + rows_of("2026-03-16", 5, 5, "moved,Done")
    + rows_of("2026-03-16", 6, 9, "moved,Doing")
}
