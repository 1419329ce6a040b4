// What a designer decides about a gallery.
import ./plan { Plan }

pub data Gallery { title: Text, plan: Plan }
