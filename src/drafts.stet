// Adding or editing a record: a form is opened on the selection, and its result goes in the design.
import ./app { App }
import ./cursor { Cursor }
import ./design { Chain, Joint, Limb, Name, Place, Slot }
import ./edits
import ./form { Form }

// Where a form's record goes.
pub type Target =
  | device(Slot)
  | new_device(Slot)
  | chain(Size)
  | new_chain(Size)
  | limb(Name)
  | new_limb

// Why a form was refused, and the long names that the reason has in it.
pub data Refusal { reason: Text, long_names: List<Text> }

// `refusal` is the last one, and stays while the form is corrected.
pub data Draft { title: Text, target: Target, form: Form, refusal: Refusal? = none }

// On a link, this edits the chain, whose cable it is.
pub fn edit_selection(app: App) -> Draft {
  if app.page is :skeleton {
    return Draft {
      title: "Edit limb",
      target: :limb(app.limb().name),
      form: Form.of_limb(app.limb()),
    }
  }

  if app.cursor.slot() is some(slot) {
    return Draft {
      title: "Edit device",
      target: :device(slot),
      form: Form.of_device(app.chain().devices[slot.at]),
    }
  }

  Draft { title: "Edit chain", target: :chain(app.cursor.chain), form: Form.of_chain(app.chain()) }
}

// The device goes just after the selection, and starts as a copy of the device before it.
pub fn add_device(app: App) -> Draft {
  at = match app.cursor.item {
    :controller => 0
    :link(link) => link
    :device(device) => device + 1
  }

  form = if at > 0 {
    Form.of_device(app.chain().devices[at - 1])
  } else {
    blank_device(app.chain())
  }

  Draft {
    title: "Add a device",
    target: :new_device(Slot { chain: app.cursor.chain, at }),
    form: unnamed(form),
  }
}

fn blank_device(chain: Chain) -> Form {
  var form =
    Form.of_device(design.Device { name: chain.name, place: chain.controller, bytes: 0, amps: 0 })

  // A forgotten 0 would flatter the chain, so these have to be typed.
  form.values[:bytes] = ""
  form.values[:amps] = ""
  form
}

// The chain goes below the selected one, and starts with its controller and its bus.
pub fn add_chain(app: App) -> Draft {
  Draft {
    title: "Add a chain",
    target: :new_chain(app.cursor.chain + 1),
    form: unnamed(Form.of_chain(app.chain())),
  }
}

// The limb starts out hanging from the far end of the selected one.
pub fn add_limb(app: App) -> Draft {
  parent = app.limb()
  joint = Joint { name: parent.name, place: Place { limb: parent.name, mm: parent.length_mm } }
  Draft {
    title: "Add a limb",
    target: :new_limb,
    form: unnamed(Form.of_limb(Limb { ..parent, joint })),
  }
}

fn unnamed(take form: Form) -> Form {
  var blanked = form
  blanked.values[:called] = ""
  if blanked.values.has(:joint) { blanked.values[:joint] = "" }
  blanked
}

// Puts the form's record in the design and selects it. If that fails, nothing has changed.
pub fn submit(edit app: App, draft: Draft) {
  var robot = copy app.harness.design, cursor = app.cursor, limb_name = copy app.limb().name
  match draft.target {
    :device(slot) => robot.chains[slot.chain].devices[slot.at] = draft.form.device()
    :new_device(slot) => {
      robot.chains[slot.chain].devices.insert(slot.at, draft.form.device())
      cursor = Cursor.on_device(slot)
    }
    :chain(at) => robot.chains[at] = draft.form.chain(app.harness.design.chains[at].devices)
    :new_chain(at) => {
      robot.chains.insert(at, draft.form.chain([]))
      cursor = Cursor { chain: at }
    }
    :limb(name) => {
      limb = draft.form.limb()
      limb_name = limb.name
      edits.replace_limb(edit robot, name, limb)
    }
    :new_limb => {
      limb = draft.form.limb()
      limb_name = limb.name
      robot.limbs.push(limb)
    }
  }

  app.change(robot, cursor)
  bone = app.harness.skeleton.bones.find_where(each => each.limb.name == limb_name)
  app.select_bone(bone else panic("the limb is in the new design"))
}
