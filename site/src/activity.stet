// What the player is in the middle of. It's one thing at a time, so starting another ends it.
import ./explaining { Explanation }
import ./grip { Grip }

// What the clerk is saying while the player is asking why, and what the chart shows with it.
pub data Inquiry { words: Text, explanation: Explanation? = none }

type Activity = idle | holding(Grip) | asking(Inquiry) | reading_opinion

var current = Activity.idle

pub live held = if @current is :holding(grip) { grip } else { none }
pub live inquiry = if @current is :asking(it) { it } else { none }
pub live is_asking = @current is :asking(_)
pub live is_opinion_open = @current is :reading_opinion

// This ends any activity, where `let_go`, `stop_asking` and `close_opinion` each end only one kind.
pub fn end() { @current = :idle }

// Nothing can be picked up while the player is asking why, or from behind the opinion.
pub fn pick_up(grip: Grip) {
  if @current is :idle | :holding(_) { @current = :holding(grip) }
}

pub fn let_go() {
  if @held is not none { end() }
}

pub fn ask(inquiry: Inquiry) { @current = :asking(inquiry) }

pub fn stop_asking() {
  if @is_asking { end() }
}

pub fn open_opinion() { @current = :reading_opinion }

pub fn close_opinion() {
  if @is_opinion_open { end() }
}
