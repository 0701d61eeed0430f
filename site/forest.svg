<svg xmlns="http://www.w3.org/2000/svg" viewBox="0 0 1200 200">
  <defs>
    <path id="spruce" d="M0-60 10-40H5L15-22H8L20-4H2V8H-2V-4H-20L-8-22H-15L-5-40H-10Z"/>
  </defs>
  <g fill="#265040">
    <use href="#spruce" transform="translate(-10 183) scale(1.1)"/>
    <use href="#spruce" transform="translate(62 186) scale(1.2)"/>
    <use href="#spruce" transform="translate(93 181) scale(0.9)"/>
    <use href="#spruce" transform="translate(154 184) scale(1.4)"/>
    <use href="#spruce" transform="translate(228 180) scale(1.0)"/>
    <use href="#spruce" transform="translate(288 185) scale(1.1)"/>
    <use href="#spruce" transform="translate(325 181) scale(1.1)"/>
    <use href="#spruce" transform="translate(352 184) scale(1.4)"/>
    <use href="#spruce" transform="translate(390 182) scale(1.1)"/>
    <use href="#spruce" transform="translate(456 185) scale(1.0)"/>
    <use href="#spruce" transform="translate(520 185) scale(1.3)"/>
    <use href="#spruce" transform="translate(578 183) scale(1.0)"/>
    <use href="#spruce" transform="translate(634 184) scale(1.0)"/>
    <use href="#spruce" transform="translate(712 188) scale(1.4)"/>
    <use href="#spruce" transform="translate(738 184) scale(1.2)"/>
    <use href="#spruce" transform="translate(783 188) scale(1.0)"/>
    <use href="#spruce" transform="translate(836 184) scale(1.2)"/>
    <use href="#spruce" transform="translate(872 183) scale(1.1)"/>
    <use href="#spruce" transform="translate(950 180) scale(0.9)"/>
    <use href="#spruce" transform="translate(1005 184) scale(1.2)"/>
    <use href="#spruce" transform="translate(1072 187) scale(1.3)"/>
    <use href="#spruce" transform="translate(1107 183) scale(0.9)"/>
    <use href="#spruce" transform="translate(1145 187) scale(1.1)"/>
    <use href="#spruce" transform="translate(1193 186) scale(1.3)"/>
  </g>
  <g fill="#122b21">
    <use href="#spruce" transform="translate(-10 194) scale(0.8)"/>
    <use href="#spruce" transform="translate(71 187) scale(1.3)"/>
    <use href="#spruce" transform="translate(140 190) scale(1.2)"/>
    <use href="#spruce" transform="translate(258 189) scale(0.8)"/>
    <use href="#spruce" transform="translate(320 190) scale(1.0)"/>
    <use href="#spruce" transform="translate(365 191) scale(1.2)"/>
    <use href="#spruce" transform="translate(441 191) scale(0.7)"/>
    <use href="#spruce" transform="translate(517 191) scale(1.4)"/>
    <use href="#spruce" transform="translate(854 189) scale(1.3)"/>
    <use href="#spruce" transform="translate(931 188) scale(0.9)"/>
    <use href="#spruce" transform="translate(1047 188) scale(0.9)"/>
    <use href="#spruce" transform="translate(1088 191) scale(0.7)"/>
    <use href="#spruce" transform="translate(1149 191) scale(1.2)"/>
  </g>
  <path d="M0 186Q300 176 600 182T1200 186V200H0Z" fill="#122b21"/>
  <path d="M596 185 632 132H672L708 185Z" fill="#c9692c"/>
  <path d="M596 185 632 132 668 185Z" fill="#eb9a4d"/>
  <path d="M620 185 632 150 644 185Z" fill="#fbe3a1"/>
  <path d="M742 185C728 178 740 170 742 160 752 170 756 180 742 185Z" fill="#f6b64f"/>
</svg>
