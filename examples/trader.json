{
  "widest_gap_mm": 100,
  "monitors": [
    {"name": "Orders", "width_mm": 708.5, "height_mm": 398.5, "columns": 3840, "rows": 2160, "frame_mm": 9, "rotation": 0, "left_mm": 360, "bottom_mm": 80},
    {"name": "Chat", "width_mm": 531.4, "height_mm": 298.9, "columns": 1920, "rows": 1080, "frame_mm": 12, "rotation": 90, "left_mm": 27.1, "bottom_mm": 40},
    {"name": "Charts", "width_mm": 597.7, "height_mm": 336.2, "columns": 2560, "rows": 1440, "frame_mm": 8, "rotation": 0, "left_mm": 1096.5, "bottom_mm": 110},
    {"name": "News", "width_mm": 518.4, "height_mm": 324, "columns": 1920, "rows": 1200, "frame_mm": 15, "rotation": 0, "left_mm": 360, "bottom_mm": 506.5},
    {"name": "Risk", "width_mm": 597.7, "height_mm": 336.2, "columns": 2560, "rows": 1440, "frame_mm": 8, "rotation": 0, "left_mm": 918.4, "bottom_mm": 506.5},
    {"name": "Mail", "width_mm": 376.3, "height_mm": 301, "columns": 1280, "rows": 1024, "frame_mm": 18, "rotation": 0, "left_mm": 1542.1, "bottom_mm": 472.2}
  ]
}
