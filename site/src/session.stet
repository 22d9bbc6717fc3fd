// The sitter's fitting, which is saved in the browser and shared by its tabs.
import storage
import ./figure { Body, fit }
import ./fitting { Fitting }
import ./postures { Joint, Onset }

live store = storage.slot("fitting", Fitting())

pub live current = @store.value
pub live fitted = fit(@current.body, @current.trials)
pub live is_unreadable = @store.is_unreadable

pub fn measure(body: Body) { @store.change(it => it.body = body) }

pub fn set_injury(joint: Joint, onset: Onset?) { @store.change(it => it.set_injury(joint, onset)) }
