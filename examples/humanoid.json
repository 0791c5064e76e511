{
  "limbs": [
    {"name": "pelvis", "length_mm": 200},
    {"name": "torso", "length_mm": 400, "joint": {"name": "waist", "place": {"limb": "pelvis", "mm": 100}, "max_wires": 16}},
    {"name": "head", "length_mm": 180, "joint": {"name": "neck", "place": {"limb": "torso", "mm": 400}, "max_wires": 8}},
    {"name": "l-upper-arm", "length_mm": 280, "joint": {"name": "l-shoulder", "place": {"limb": "torso", "mm": 360}, "max_wires": 8}},
    {"name": "l-forearm", "length_mm": 250, "joint": {"name": "l-elbow", "place": {"limb": "l-upper-arm", "mm": 280}, "max_wires": 8}},
    {"name": "l-hand", "length_mm": 120, "joint": {"name": "l-wrist", "place": {"limb": "l-forearm", "mm": 250}, "max_wires": 8}},
    {"name": "r-upper-arm", "length_mm": 280, "joint": {"name": "r-shoulder", "place": {"limb": "torso", "mm": 360}, "max_wires": 8}},
    {"name": "r-forearm", "length_mm": 250, "joint": {"name": "r-elbow", "place": {"limb": "r-upper-arm", "mm": 280}, "max_wires": 8}},
    {"name": "r-hand", "length_mm": 120, "joint": {"name": "r-wrist", "place": {"limb": "r-forearm", "mm": 250}, "max_wires": 8}},
    {"name": "l-thigh", "length_mm": 400, "joint": {"name": "l-hip", "place": {"limb": "pelvis", "mm": 0}, "max_wires": 8}},
    {"name": "l-shin", "length_mm": 400, "joint": {"name": "l-knee", "place": {"limb": "l-thigh", "mm": 400}, "max_wires": 8}},
    {"name": "l-foot", "length_mm": 200, "joint": {"name": "l-ankle", "place": {"limb": "l-shin", "mm": 400}, "max_wires": 4}},
    {"name": "r-thigh", "length_mm": 400, "joint": {"name": "r-hip", "place": {"limb": "pelvis", "mm": 200}, "max_wires": 8}},
    {"name": "r-shin", "length_mm": 400, "joint": {"name": "r-knee", "place": {"limb": "r-thigh", "mm": 400}, "max_wires": 8}},
    {"name": "r-foot", "length_mm": 200, "joint": {"name": "r-ankle", "place": {"limb": "r-shin", "mm": 400}, "max_wires": 4}}
  ],
  "chains": [
    {
      "name": "left leg",
      "controller": {"limb": "torso", "mm": 200},
      "bus": {"kbit_per_s": 3000, "bits_per_byte": 10, "overhead_bits": 140, "gap_us": 20, "wires": 4, "max_amps": 20, "min_hz": 1000},
      "devices": [
        {"name": "l-hip-yaw", "place": {"limb": "pelvis", "mm": 20}, "bytes": 16, "amps": 2, "groups": ["left step"]},
        {"name": "l-hip-roll", "place": {"limb": "l-thigh", "mm": 40}, "bytes": 16, "amps": 3, "groups": ["left step"]},
        {"name": "l-hip-lift", "place": {"limb": "l-thigh", "mm": 120}, "bytes": 16, "amps": 4, "groups": ["left step"]},
        {"name": "l-knee", "place": {"limb": "l-thigh", "mm": 380}, "bytes": 16, "amps": 4.5, "groups": ["left step"]},
        {"name": "l-ankle", "place": {"limb": "l-shin", "mm": 330}, "bytes": 16, "amps": 2.5, "groups": ["left step"]}
      ]
    },
    {
      "name": "right leg",
      "controller": {"limb": "torso", "mm": 200},
      "bus": {"kbit_per_s": 3000, "bits_per_byte": 10, "overhead_bits": 140, "gap_us": 20, "wires": 4, "max_amps": 20, "min_hz": 1000},
      "devices": [
        {"name": "r-hip-yaw", "place": {"limb": "pelvis", "mm": 180}, "bytes": 16, "amps": 2, "groups": ["right step"]},
        {"name": "r-hip-roll", "place": {"limb": "r-thigh", "mm": 40}, "bytes": 16, "amps": 3, "groups": ["right step"]},
        {"name": "r-hip-lift", "place": {"limb": "r-thigh", "mm": 120}, "bytes": 16, "amps": 4, "groups": ["right step"]},
        {"name": "r-ankle", "place": {"limb": "r-shin", "mm": 330}, "bytes": 16, "amps": 2.5, "groups": ["right step"]},
        {"name": "r-knee", "place": {"limb": "r-thigh", "mm": 380}, "bytes": 16, "amps": 4.5, "groups": ["right step"]},
        {"name": "r-sole", "place": {"limb": "r-foot", "mm": 100}, "bytes": 24, "amps": 0.05, "groups": ["right step"]}
      ]
    },
    {
      "name": "arms",
      "controller": {"limb": "torso", "mm": 200},
      "bus": {"kbit_per_s": 1000, "bits_per_byte": 10, "overhead_bits": 140, "gap_us": 20, "wires": 4, "max_amps": 10, "min_hz": 500},
      "devices": [
        {"name": "l-shoulder", "place": {"limb": "l-upper-arm", "mm": 30}, "bytes": 16, "amps": 2, "groups": []},
        {"name": "l-elbow", "place": {"limb": "l-upper-arm", "mm": 260}, "bytes": 16, "amps": 1.5, "groups": []},
        {"name": "l-grip", "place": {"limb": "l-hand", "mm": 50}, "bytes": 12, "amps": 0.6, "groups": ["grasp"]},
        {"name": "r-shoulder", "place": {"limb": "r-upper-arm", "mm": 30}, "bytes": 16, "amps": 2, "groups": []},
        {"name": "r-elbow", "place": {"limb": "r-upper-arm", "mm": 260}, "bytes": 16, "amps": 1.5, "groups": []},
        {"name": "r-grip", "place": {"limb": "r-hand", "mm": 50}, "bytes": 12, "amps": 0.6, "groups": ["grasp"]}
      ]
    },
    {
      "name": "trunk",
      "controller": {"limb": "torso", "mm": 200},
      "bus": {"kbit_per_s": 1000, "bits_per_byte": 10, "overhead_bits": 140, "gap_us": 20, "wires": 4, "max_amps": 10, "min_hz": 500},
      "devices": [
        {"name": "imu", "place": {"limb": "torso", "mm": 120}, "bytes": 36, "amps": 0.05, "groups": ["gaze"]},
        {"name": "waist", "place": {"limb": "torso", "mm": 30}, "bytes": 16, "amps": 3, "groups": []},
        {"name": "neck-pan", "place": {"limb": "torso", "mm": 390}, "bytes": 12, "amps": 0.5, "groups": ["gaze"]},
        {"name": "neck-tilt", "place": {"limb": "head", "mm": 40}, "bytes": 12, "amps": 0.5, "groups": ["gaze"]},
        {"name": "l-sole", "place": {"limb": "l-foot", "mm": 100}, "bytes": 24, "amps": 0.05, "groups": ["left step"]}
      ]
    }
  ]
}
