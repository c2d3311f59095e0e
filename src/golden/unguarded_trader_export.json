{
  "unreachable": [],
  "arrangement": [
    {
      "name": "Orders",
      "x": 0,
      "y": 0,
      "width": 3840,
      "height": 2160,
      "rotation": 0,
      "scale_percent": 100,
      "columns": 3840,
      "rows": 2160
    },
    {
      "name": "Chat",
      "x": -1080,
      "y": 14,
      "width": 1080,
      "height": 1920,
      "rotation": 90,
      "scale_percent": 100,
      "columns": 1080,
      "rows": 1920
    },
    {
      "name": "Charts",
      "x": 3840,
      "y": 371,
      "width": 2560,
      "height": 1440,
      "rotation": 0,
      "scale_percent": 100,
      "columns": 2560,
      "rows": 1440
    },
    {
      "name": "News",
      "x": 477,
      "y": -1200,
      "width": 1920,
      "height": 1200,
      "rotation": 0,
      "scale_percent": 100,
      "columns": 1920,
      "rows": 1200
    },
    {
      "name": "Risk",
      "x": 2397,
      "y": -1440,
      "width": 2560,
      "height": 1440,
      "rotation": 0,
      "scale_percent": 100,
      "columns": 2560,
      "rows": 1440
    },
    {
      "name": "Mail",
      "x": 4957,
      "y": -653,
      "width": 1280,
      "height": 1024,
      "rotation": 0,
      "scale_percent": 100,
      "columns": 1280,
      "rows": 1024
    }
  ],
  "crossings": [
    {
      "from": {
        "screen": "Orders",
        "side": "left",
        "start": 0,
        "count": 2160
      },
      "to": {
        "screen": "Chat",
        "side": "right",
        "start": 346,
        "count": 1440
      },
      "is_in_arrangement": true
    },
    {
      "from": {
        "screen": "Orders",
        "side": "right",
        "start": 180,
        "count": 1823
      },
      "to": {
        "screen": "Charts",
        "side": "left",
        "start": 0,
        "count": 1440
      },
      "is_in_arrangement": true
    },
    {
      "from": {
        "screen": "Orders",
        "side": "top",
        "start": 33,
        "count": 2809
      },
      "to": {
        "screen": "News",
        "side": "bottom",
        "start": 0,
        "count": 1920
      },
      "is_in_arrangement": true
    },
    {
      "from": {
        "screen": "Orders",
        "side": "top",
        "start": 3021,
        "count": 819
      },
      "to": {
        "screen": "Risk",
        "side": "bottom",
        "start": 0,
        "count": 647
      },
      "is_in_arrangement": true
    },
    {
      "from": {
        "screen": "Chat",
        "side": "right",
        "start": 0,
        "count": 224
      },
      "to": {
        "screen": "News",
        "side": "left",
        "start": 971,
        "count": 229
      },
      "is_in_arrangement": false
    },
    {
      "from": {
        "screen": "Chat",
        "side": "right",
        "start": 346,
        "count": 1440
      },
      "to": {
        "screen": "Orders",
        "side": "left",
        "start": 0,
        "count": 2160
      },
      "is_in_arrangement": true
    },
    {
      "from": {
        "screen": "Charts",
        "side": "left",
        "start": 0,
        "count": 1440
      },
      "to": {
        "screen": "Orders",
        "side": "right",
        "start": 180,
        "count": 1823
      },
      "is_in_arrangement": true
    },
    {
      "from": {
        "screen": "Charts",
        "side": "top",
        "start": 0,
        "count": 1797
      },
      "to": {
        "screen": "Risk",
        "side": "bottom",
        "start": 763,
        "count": 1797
      },
      "is_in_arrangement": false
    },
    {
      "from": {
        "screen": "Charts",
        "side": "top",
        "start": 1951,
        "count": 609
      },
      "to": {
        "screen": "Mail",
        "side": "bottom",
        "start": 0,
        "count": 483
      },
      "is_in_arrangement": true
    },
    {
      "from": {
        "screen": "News",
        "side": "left",
        "start": 971,
        "count": 229
      },
      "to": {
        "screen": "Chat",
        "side": "right",
        "start": 0,
        "count": 224
      },
      "is_in_arrangement": false
    },
    {
      "from": {
        "screen": "News",
        "side": "right",
        "start": 0,
        "count": 1200
      },
      "to": {
        "screen": "Risk",
        "side": "left",
        "start": 22,
        "count": 1388
      },
      "is_in_arrangement": true
    },
    {
      "from": {
        "screen": "News",
        "side": "bottom",
        "start": 0,
        "count": 1920
      },
      "to": {
        "screen": "Orders",
        "side": "top",
        "start": 33,
        "count": 2809
      },
      "is_in_arrangement": true
    },
    {
      "from": {
        "screen": "Risk",
        "side": "left",
        "start": 22,
        "count": 1388
      },
      "to": {
        "screen": "News",
        "side": "right",
        "start": 0,
        "count": 1200
      },
      "is_in_arrangement": true
    },
    {
      "from": {
        "screen": "Risk",
        "side": "right",
        "start": 255,
        "count": 1185
      },
      "to": {
        "screen": "Mail",
        "side": "left",
        "start": 0,
        "count": 941
      },
      "is_in_arrangement": true
    },
    {
      "from": {
        "screen": "Risk",
        "side": "bottom",
        "start": 0,
        "count": 647
      },
      "to": {
        "screen": "Orders",
        "side": "top",
        "start": 3021,
        "count": 819
      },
      "is_in_arrangement": true
    },
    {
      "from": {
        "screen": "Risk",
        "side": "bottom",
        "start": 763,
        "count": 1797
      },
      "to": {
        "screen": "Charts",
        "side": "top",
        "start": 0,
        "count": 1797
      },
      "is_in_arrangement": false
    },
    {
      "from": {
        "screen": "Mail",
        "side": "left",
        "start": 0,
        "count": 941
      },
      "to": {
        "screen": "Risk",
        "side": "right",
        "start": 255,
        "count": 1185
      },
      "is_in_arrangement": true
    },
    {
      "from": {
        "screen": "Mail",
        "side": "bottom",
        "start": 0,
        "count": 483
      },
      "to": {
        "screen": "Charts",
        "side": "top",
        "start": 1951,
        "count": 609
      },
      "is_in_arrangement": true
    }
  ],
  "dead_ends": [
    {
      "screen": "Orders",
      "side": "right",
      "start": 0,
      "count": 180
    },
    {
      "screen": "Orders",
      "side": "right",
      "start": 2003,
      "count": 157
    },
    {
      "screen": "Orders",
      "side": "top",
      "start": 0,
      "count": 33
    },
    {
      "screen": "Orders",
      "side": "top",
      "start": 2842,
      "count": 179
    },
    {
      "screen": "Orders",
      "side": "bottom",
      "start": 0,
      "count": 3840
    },
    {
      "screen": "Chat",
      "side": "left",
      "start": 0,
      "count": 1920
    },
    {
      "screen": "Chat",
      "side": "right",
      "start": 224,
      "count": 122
    },
    {
      "screen": "Chat",
      "side": "right",
      "start": 1786,
      "count": 134
    },
    {
      "screen": "Chat",
      "side": "top",
      "start": 0,
      "count": 1080
    },
    {
      "screen": "Chat",
      "side": "bottom",
      "start": 0,
      "count": 1080
    },
    {
      "screen": "Charts",
      "side": "right",
      "start": 0,
      "count": 1440
    },
    {
      "screen": "Charts",
      "side": "top",
      "start": 1797,
      "count": 154
    },
    {
      "screen": "Charts",
      "side": "bottom",
      "start": 0,
      "count": 2560
    },
    {
      "screen": "News",
      "side": "left",
      "start": 0,
      "count": 971
    },
    {
      "screen": "News",
      "side": "top",
      "start": 0,
      "count": 1920
    },
    {
      "screen": "Risk",
      "side": "left",
      "start": 0,
      "count": 22
    },
    {
      "screen": "Risk",
      "side": "left",
      "start": 1410,
      "count": 30
    },
    {
      "screen": "Risk",
      "side": "right",
      "start": 0,
      "count": 255
    },
    {
      "screen": "Risk",
      "side": "top",
      "start": 0,
      "count": 2560
    },
    {
      "screen": "Risk",
      "side": "bottom",
      "start": 647,
      "count": 116
    },
    {
      "screen": "Mail",
      "side": "left",
      "start": 941,
      "count": 83
    },
    {
      "screen": "Mail",
      "side": "right",
      "start": 0,
      "count": 1024
    },
    {
      "screen": "Mail",
      "side": "top",
      "start": 0,
      "count": 1280
    },
    {
      "screen": "Mail",
      "side": "bottom",
      "start": 483,
      "count": 797
    }
  ],
  "extra_contacts": []
}
