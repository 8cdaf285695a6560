// Keeps Ctrl-C at a terminal from ending a session.
import sockets
import unix

// Runs `work` so that Ctrl-C at a terminal can't end it, since a session holds hours of work.
// Outside the editor that key is a signal, and the terminal drops the line by itself.
pub fn surviving_control_c<E>(work: fn() fails E) {
  if Terminal.is_terminal(:input) { sockets.ignore_signals([:int], work) } else { work() }
}

// `terminal.prompt` catches Ctrl-C's signal for itself, from before the keys are raw until after,
// and then ends the program. With this provider, it leaves that signal to `surviving_control_c`.
pub data ExceptControlC {}

pub ExceptControlC is Signals {
  fn catch(self, these: [unix.SignalKind], mutes: Bool, ms: Int) -> Signals.catch {
    Signals.catch(these.filter(kind => kind != :int), mutes, ms)
  }

  forward open_queue, release, received, exit_with_signal
}
